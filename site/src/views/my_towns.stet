// The list of the player's games.
import fields
import extra/data_table
import widgets/dialog
import ../own_game
import ../rules/arrivals { town_name }
import ../rules/entry { Entry }
import ../session
import ../shelf

pub data Listing {
  id: Text,
  town: Text,
  commission: Text,
  progress: Text,
  is_readable: Bool = true,
}

pub Listing is fields.Fields

const columns: List<data_table.Column> = [
  data_table.column("town", "Town", sortable: false),
  data_table.column("commission", "Commission", sortable: false),
  data_table.column("progress", "Progress", sortable: false),
  data_table.actions_column("Actions", width: 170),
]

pub view MyTowns(on.close) {
  live rows = shelf.archive.newest_first().map(listing)
  live towns = data_table.table(@rows, row => row.id, columns)

  <dialog.Dialog aria-label="My towns" class="my-towns" on.close={on.close()}>
    <div class="stack" tabindex="-1">
      <h2 tabindex="-1" autofocus>"My towns"</h2>
      <data_table.Table
        table={@towns}
        label="Saved games"
        class="games"
        empty="Your town will be here from its first move."
      >
        view cell(row, field) {
          match field {
            "town" => <strong>{row.town}</strong>
            "actions" => <Actions row={row}/>
            else => "{@towns.cell_text(row, field)}"
          }
        }
      </data_table.Table>
      if @towns.page_count > 1 { <data_table.Footer table={@towns}/> }
      <button class="primary" on.click={on.close()}>"Back to town"</button>
    </div>
  </dialog.Dialog>
}

view Actions(row: Listing) {
  <div class="actions">
    if row.is_readable {
      <button class="small" on.click={session.open(row.id)}>"Open"</button>
    }
    if session.can_delete(row.id) {
      <button class="small ghost danger" on.click={ask_to_delete(row)}>"Delete"</button>
    } else {
      <span class="badge success">"Current"</span>
    }
  </div>
}

fn ask_to_delete(row: Listing) {
  if row.is_readable {
    session.delete(
      row.id,
      "Delete {row.town}?",
      "{row.commission}, {row.progress}. It can’t be brought back.",
    )
  } else {
    session.delete(row.id, "Delete this unreadable game?", "It can’t be brought back.")
  }
}

fn listing(key: Text) -> Listing {
  match shelf.archive.games.get(key) {
    some(:game(found)) if not own_game.has_failed_to_open(key) => Listing {
      id: key,
      town: "{town_name(found.ledger.number)}, town {found.ledger.number}",
      commission: found.ledger.commission.title,
      progress: progress(found),
    }
    else => Listing {
      id: key,
      town: "A game that can’t be read",
      commission: "",
      progress: "",
      is_readable: false,
    }
  }
}

fn progress(game: Entry) -> Text {
  match game.rosettes {
    some(count) => count.with_noun("rosette", "rosettes")
    none => game.ledger.moves.size.with_noun("move", "moves")
  }
}
