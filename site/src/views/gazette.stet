// The newspaper's report of one election.
import fields
import extra/data_table
import widgets/dialog
import ../news
import ../rules/arrivals { term_count, town_name }
import ../rules/election { Election }
import ../rules/wards { Ward }
import ../rules/wishes { Tally, Wish }
import ../session
import ../timeline
import ./sprites { TileIcon }

pub data Return { ward: Text, parks: Int, markets: Int, fountains: Int, total: Int, winner: Wish? }
pub Return is fields.Fields

pub view Gazette(index: Int, on.close) {
  count = session.current.elections.get(index) else return

  <dialog.Dialog aria-label="Election results" class="gazette" on.close={on.close()}>
    <article>
      <p class="banner">"The {town_name(session.record.number)} Gazette"</p>
      <p class="dateline">
        <span>"Election {index + 1} of {term_count}"</span><span>"One penny"</span>
      </p>
      <h2 tabindex="-1" autofocus>{news.headline(count)}</h2>
      <ol class="winners">
        for ward in Ward.all {
          <li class="ward-{ward.name}" style.animation-delay="{Int(ward) * 160}ms">
            <TileIcon tile={:building(count.winner(ward))}/>
            {ward.title} <span class="sr-only">" chose a {count.winner(ward).name}"</span>
          </li>
        }
      </ol>
      <Returns count={count}/>
      <p class="note">{news.ties(count).join(" ")}</p>
      <div class="row">
        <button on.click={timeline.go_to_election(index)}>"See the map"</button>
        <button class="primary" on.click={on.close()}>"Back to town"</button>
      </div>
    </article>
  </dialog.Dialog>
}

view Returns(count: Election) {
  live rows = Ward.all.map(ward => row(ward.title, count.tally(ward), count.winner(ward)))
    + [whole_town(count.votes())]
  live returns = data_table.table(@rows, line => line.ward, columns())

  <data_table.Table table={@returns} label="Votes by ward" cards={false}>
    view cell(line, field) {
      if line.winner is some(winner) and field == winner.plural {
        <span class="won wish-{winner.name}">{@returns.cell_text(line, field)}</span>
      } else {
        <span>{@returns.cell_text(line, field)}</span>
      }
    }
  </data_table.Table>
}

fn whole_town(votes: Tally) -> Return {
  // A wish is underlined just when it has more votes than each of the others.
  claim every wish: Wish {
    (result.winner == wish)
      == every other: Wish { other == wish or votes.get(other) < votes.get(wish) }
  }

  row("Whole town", votes, votes.outright_leader())
}

fn row(ward: Str, tally: Tally, winner: Wish?) -> Return {
  Tally { parks, markets, fountains } = tally
  Return { ward, parks, markets, fountains, total: tally.total(), winner }
}

// Nothing can be sorted, so that the town's total stays at the bottom.
fn columns() -> List<data_table.Column> {
  counts = [
    ("parks", "Parks"), ("markets", "Markets"), ("fountains", "Fountains"), ("total", "Total"),
  ]
  [data_table.column("ward", "Ward", sortable: false)] + counts.map(
    ((field, label)) => data_table.column(field, label, sortable: false, numeric: true)
  )
}
