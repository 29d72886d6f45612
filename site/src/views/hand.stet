// The tile that's to be placed now, and those that follow it.
import ../dialogs
import ../rules/town { Household, Tile }
import ../rules/wards { Ward }
import ../rules/wishes { Wish }
import ../session
import ../words
import ./sprites { TileIcon }
import ./tips { changing_tip }

pub view Hand() {
  <section class="panel hand" class.idle={not session.can_build} aria-label="Your move">
    if session.current.tile_in_hand() is some(tile) {
      <div class="held">
        <TileIcon tile={tile}/>
        <div aria-live="polite">
          match tile {
            :house(household) => <HouseholdCard household={household}/>
            :building(wish) => <BuildingCard wish={wish}/>
          }
        </div>
      </div>
      <Queue/>
    } else {
      <h2>"The town is finished"</h2>
      <button class="primary" on.click={dialogs.show(:report)}>"Read the final report"</button>
    }
  </section>
}

view HouseholdCard(household: Household) {
  <h2>"The {words.family(household)}"</h2>
  <p class="wish-{household.wish.name}">
    "{words.people(household.size)} for " <strong>{household.wish.plural}</strong>
  </p>
  <p class="note for-mouse">"Point at a plot to try it, and click to move them in."</p>
  <p class="note for-finger">"Tap a plot to try it, and again to move them in."</p>
}

view BuildingCard(wish: Wish) {
  order = session.current.orders.first() else return

  <h2>"{order.ward.title}’s {wish.name}"</h2>
  <p class="ward-{order.ward.name}">
    if session.current.building_site() is some(ward) {
      "Build it in " <strong>{ward.title}</strong>
    } else {
      "The ward is full, so build it anywhere"
    }
  </p>
  <p class="note">"Any neighbors still waiting for one will take in a lodger."</p>
}

view Queue() {
  live tiles = session.current.tiles_to_come()
  live last = @tiles.size - 1

  // The Tab key stops at one tile, and the arrow keys go along the line.
  var tab_stop = 0

  <div class="queue">
    <h3 class="note">
      if not @tiles.is_empty() {
        "Next in line"
      } else if session.current.has_election_to_come() {
        "After this move, the wards vote."
      } else {
        "This is the last move."
      }
    </h3>
    <ol>
      for at, tile in @tiles key at {
        // The buildings come first, and the first order is the one in hand.
        <TileInLine
          at={at}
          tile={tile}
          ward={session.current.orders.get(at + 1)?.ward}
          tabindex={if at == min(@tab_stop, @last) { 0 } else { -1 }}
          on.focus={@tab_stop = at}
          on.keydown.left={Window.focus("in-line-{max(at - 1, 0)}")}
          on.keydown.right={Window.focus("in-line-{min(at + 1, @last)}")}
        />
      }
    </ol>
  </div>
}

view TileInLine(at: Int, tile: Tile, ward: Ward?, ...li) {
  live tip = changing_tip("in-line-{at}", describe(tile, ward))

  <li id="in-line-{at}" class.order={ward is not none} data-tip={@tip.text} ...>
    <TileIcon tile={tile}/><span class="sr-only">{describe(tile, ward)}</span>
    if ward is some(site) {
      <span class="site ward-{site.name}" aria-hidden="true">{site.title}</span>
    }
  </li>
}

fn describe(tile: Tile, ward: Ward?) -> Text {
  if ward is some(site) { "{words.tile(tile)} for {site.title}" } else { words.tile(tile) }
}
