// The side panel that compares the town people wanted with the town they got.
import ../rules/comparison { Comparison, share_out }
import ../rules/wishes { Tally, Wish }
import ../words
import ./sprites { TileIcon }

pub view TwoTowns(outcome: Comparison) {
  <section class="panel two-towns">
    <div class="wanted">
      <h2>"The town they wanted"</h2>
      <p class="note">"If all {outcome.residents.total()} residents had an equal share"</p>
      <Street buildings={outcome.wanted}/>
      <Shares of={outcome.residents}/>
    </div>
    <div class="got">
      if outcome.is_forecast {
        <h2>"The town they’d get"</h2>
        <p class="note">"If the first election were today"</p>
      } else {
        <h2>"The town they got"</h2>
        <p class="note">"The {outcome.got.total()} buildings that the wards have chosen"</p>
      }
      <Street buildings={outcome.got}/>
      <Shares of={outcome.got}/>
    </div>
    <p class="verdict">{words.verdict(outcome)}</p>
  </section>
}

view Street(buildings: Tally) {
  <div
    class="street"
    class.crowded={buildings.total() > 5}
    role="img"
    aria-label={words.buildings(buildings)}
  >
    for wish in Wish.all {
      for _ in 0..buildings.get(wish) { <TileIcon tile={:building(wish)}/> }
    }
  </div>
}

view Shares(of: Tally) {
  live percents = share_out(100, of)

  <div class="shares">
    for wish in Wish.all if of.get(wish) > 0 {
      <span class="share wish-{wish.name}" style.width="{@percents.get(wish)}%">
        "{@percents.get(wish)}%" <span class="sr-only">" {wish.plural} "</span>
      </span>
    }
  </div>
}
