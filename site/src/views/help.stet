// The rules, as the player is told them.
import widgets/dialog
import widgets/shortcuts
import ../keyboard
import ../rules/town { Household }
import ../rules/wishes { Wish }
import ../session
import ./sprites { TileIcon }

pub view Help(on.close) {
  <dialog.Dialog aria-label="How to play" on.close={on.close()}>
    <div class="stack">
      <h2 tabindex="-1" autofocus>"How to play"</h2>
      <div class="legend">
        for wish in Wish.all {
          <figure>
            <TileIcon tile={:house(Household { surname: "", wish, size: 3 })}/>
            <TileIcon tile={:building(wish)}/>
            <figcaption class="note">"3 votes for {wish.plural}"</figcaption>
          </figure>
        }
      </div>
      <ol>
        <li><b>"Place a household "</b> "each turn, on any vacant plot."</li>
        <li>
          <b>"The clerk redraws the wards "</b>
          "to even out their numbers. Try a plot first, and dashed lines show what he’d do."
        </li>
        <li>
          <b>"Every ten turns, each ward votes "</b>
          "for a building, and you place it in that ward. There are four elections, so 20 buildings in all."
        </li>
        <li>
          <b>"A tie is settled at the hall. "</b>
          "Of the ward’s households that want a tied building, the one nearest its hall chooses, whatever its size. Count the steps across any land. If two are as near, the lowest-numbered plot chooses. A star marks the house that has the say."
          if session.record.edition.ties == :cheapest_building {
            " This game was begun before that rule, so its ties go to parks, and then to markets."
          }
        </li>
        <li>
          <b>"A household next door to its wish is pleased, "</b>
          "and takes in a lodger who votes the same way. That goes for your rivals too."
        </li>
      </ol>
      <p>
        "A ward that’s won by one vote builds as much as a ward that’s won by twenty. So crowd the majority into one or two, and win the rest by a whisker."
      </p>
      <h3>"The archive"</h3>
      <ul>
        <li>
          <b>"Look back "</b>
          "at any move with the timeline under the map, or press Watch. “Play on from here” starts a new game from the move that’s showing, and keeps the original."
        </li>
        <li>
          <b>"My towns "</b>
          "keeps each game that has a move, in this browser, until you delete it. Open any to continue it."
        </li>
        <li>
          <b>"Copy link "</b>
          "gives an address that holds the whole game. A friend can look through it and play on from it, and yours stays as it is."
        </li>
      </ul>
      <details>
        <summary>"Keys"</summary>
        <p>
          "Tab to the island, move with the arrow keys, and build with Enter. The arrow keys move along the timeline too."
        </p>
        <shortcuts.Sheet commands={keyboard.commands}/>
      </details>
      <button class="primary" on.click={on.close()}>"Back to town"</button>
    </div>
  </dialog.Dialog>
}
