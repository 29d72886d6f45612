// How each ward would vote today. A bar's length is the ward's population.
import ../aim
import ../rules/editions { TieRule }
import ../rules/wards { Ward }
import ../rules/wishes { Tally, Wish }
import ./sprites { TileIcon }

live largest = aim.poll.tallies.map(tally => tally.total()).max() else 0

pub view Poll() {
  <section class="panel poll" class.penciled={aim.preview is not none}>
    <h2>
      if aim.preview is none { "If they voted today" } else { "If you built there" }
    </h2>
    <ol>
      for ward in Ward.all {
        <WardRow ward={ward} tally={aim.poll.tally(ward)} winner={aim.poll.winner(ward)}/>
      }
    </ol>
    <p class="note">
      "{aim.poll.votes().total()} votes from {aim.shown_town.residents()} residents. {tie_note(aim.shown_town.edition.ties)}"
    </p>
  </section>
}

// There's room for only two lines.
table tie_note(rule: TieRule) -> Str {
  :nearest_household => "In a tie, the tied household nearest the hall (★) chooses."
  :cheapest_building => "In this older game, parks win a tie, and then markets."
}

view WardRow(ward: Ward, tally: Tally, winner: Wish) {
  <li class="ward-{ward.name}">
    <span class="name">"{ward.title} " <b>"{tally.total()}"</b></span>
    <span class="bar">
      for wish in Wish.all if tally.get(wish) > 0 {
        <span
          class="votes wish-{wish.name}"
          style.width="{100.0 * F64(tally.get(wish)) / F64(@largest)}%"
        >
          "{tally.get(wish)}" <span class="sr-only">" for {wish.plural} "</span>
        </span>
      }
    </span>
    <span class="leader">
      <TileIcon tile={:building(winner)}/>
      <span class="sr-only">"{winner.plural} win"</span>
    </span>
  </li>
}
