// The sea and the beach, which are only there to look at.
import ../drawing/geometry { coastline }

const waves = [
  (-390, -290), (-310, -360), (270, -370), (400, -290), (-400, 190), (390, 190), (270, 360),
  (-400, 290),
]

pub view Scenery() {
  <path class="ripple" d={coastline(84.0)}/>
  <path class="shallows" d={coastline(66.0)}/>
  <path class="beach" d={coastline(46.0)}/>
  for at, (x, y) in waves key at {
    <path class="wave" d="M{x - 18} {y}q6 7 12 0q6 7 12 0q6 7 12 0"/>
  }
  <g class="boat" transform="translate(345 -335) rotate(-5)">
    <path class="sail" d="M0 -36Q20 -18 20 4H0ZM-4 -26L-20 4H-4Z"/>
    <path class="hull" d="M0 -40V9M-26 9H26Q22 21 12 21H-14Q-22 21 -26 9Z"/>
  </g>
}
