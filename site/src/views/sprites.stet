// The little pictures of houses and buildings. Each is centered on zero, and is about 56 units
// wide.
import ../rules/town { Household, Tile }
import ../rules/wishes { Wish }

// A tile by itself, for use outside the map.
pub view TileIcon(tile: Tile) {
  <svg class="tile-icon" viewBox="-29 -31 58 58" aria-hidden="true">
    match tile {
      :house(household) => <House household={household} residents={household.size}/>
      :building(wish) => <Building wish={wish}/>
    }
  </svg>
}

// Each wish has a roof of its own shape, so that nobody has to tell them apart by color.
pub view House(household: Household, residents: Int) {
  <g
    class="sprite house wish-{household.wish.name}"
    transform="scale({0.8 + 0.06 * F64(household.size)})"
  >
    <ellipse class="shadow" cy="20" rx="21" ry="4.5"/>
    <rect class="wall" x="-15" y="-4" width="30" height="24" rx="2"/>
    match household.wish {
      :park => <path
        class="roof"
        d="M-20 -2Q-20 -21 0 -21Q20 -21 20 -2Q15 1 10 -2Q5 1 0 -2Q-5 1 -10 -2Q-15 1 -20 -2Z"
      />
      :market => <path class="roof" d="M-18 -2V-10H-12V-17H-5V-23H5V-17H12V-10H18V-2Z"/>
      :fountain => <path class="roof" d="M-21 -2Q-6 -10 0 -27Q6 -10 21 -2Z"/>
    }
    <text y="15.5">"{residents}"</text>
    if residents > household.size {
      <path class="heart" d="M18 -8C5 -17 12 -27 18 -20C24 -27 31 -17 18 -8Z"/>
    }
  </g>
}

// Marks the house that settles a tie. It's by the roof, across from the heart.
pub view TieStar() {
  <path
    class="sprite tie-star"
    transform="translate(-20 -18)"
    d="M0 -15L4.7 -6.5L14.3 -4.6L7.6 2.5L8.8 12.1L0 8L-8.8 12.1L-7.6 2.5L-14.3 -4.6L-4.7 -6.5Z"
  />
}

pub view Building(wish: Wish) {
  <g class="sprite building wish-{wish.name}">
    match wish {
      :park => <Park/>
      :market => <Market/>
      :fountain => <Fountain/>
    }
  </g>
}

view Park() {
  <ellipse class="lawn" cy="13" rx="26" ry="11"/>
  <path class="trunk" d="M-8 14V-2M13 14V4"/>
  <circle class="young-leaves" cx="13" cy="-3" r="10"/>
  <path class="roof" d="M-16 1A8 8 0 0 1 -20 -14A12 12 0 0 1 4 -15A8 8 0 0 1 0 1Z"/>
  <path class="blossom" d="M-13 -8h0M-7 -18h0M-2 -7h0M-17 15h0M2 18h0"/>
}

view Market() {
  <ellipse class="paving" cy="15" rx="27" ry="9"/>
  <path d="M-18 -6V8M18 -6V8"/>
  <circle class="roof" cx="-10" cy="5" r="4.5"/>
  <circle class="gold" cy="5" r="4.5"/>
  <circle class="young-leaves" cx="10" cy="5" r="4.5"/>
  <rect class="wood" x="-20" y="7" width="40" height="11" rx="1.5"/>
  <path class="roof" d="M-17 -23H17L25 -9a5 5 0 0 1 -10 0H5a5 5 0 0 1 -10 0H-15a5 5 0 0 1 -10 0Z"/>
  <path class="wall" d="M-10 -23H-3.5L-5 -9a5 5 0 0 1 -10 0ZM3.5 -23H10L15 -9a5 5 0 0 1 -10 0Z"/>
}

view Fountain() {
  <path class="paving" d="M-25 9v6a25 9 0 0 0 50 0v-6Z"/>
  <ellipse class="water" cy="9" rx="25" ry="9"/>
  <path class="paving" d="M-4 11L-2.5 0Q-10 -1 -11 -7H11Q10 -1 2.5 0L4 11Z"/>
  <path class="jet" d="M0 -9C-2 -30 -19 -26 -19 6M0 -9C2 -30 19 -26 19 6M0 -9V-28"/>
}

// A ward's polling hall, which flies the color of the wish that's ahead there.
pub view Hall(leader: Wish) {
  <g class="sprite hall wish-{leader.name}">
    <ellipse class="shadow" cy="21" rx="24" ry="4.5"/>
    <path d="M0 -10V-31"/>
    <path class="roof" d="M0 -31H21L16 -24.5L21 -18H0Z"/>
    <rect class="slate" x="-16" width="32" height="17"/>
    <path
      class="wall"
      d="M-17 0h6v17h-6ZM-3 0h6v17h-6ZM11 0h6v17h-6ZM-21 17h42v4h-42ZM-21 1L0 -13L21 1Z"
    />
  </g>
}
