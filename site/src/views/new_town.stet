// The dialog in which the player chooses a commission and a town.
import icons { Icon }
import widgets/dialog
import ../rules/arrivals { TownNumber, town_count, town_name }
import ../rules/commissions { Commission }
import ../session

pub view NewTown(on.close) {
  var commission = session.record.commission
  var number: TownNumber? = random_number()

  fn found_town() {
    session.start(@number else return, @commission)
    on.close()
  }

  <dialog.Dialog aria-label="Found a new town" on.close={on.close()}>
    <form on.submit={found_town()}>
      <h2>"Found a new town"</h2>
      <fieldset>
        <legend>"Your commission"</legend>
        for choice in Commission.all {
          <label class="choice">
            <input
              type="radio"
              name="commission"
              id="choose-{choice.name}"
              checked={@commission == choice}
              on.change={@commission = choice}
            />
            <span><strong>{choice.title}</strong><span class="note">{choice.request}</span></span>
          </label>
        }
      </fieldset>
      <div class="town">
        <label>"Town number" <input inputmode="numeric" value={edit @number}/></label>
        <button
          type="button"
          class="icon"
          aria-label="Pick at random"
          on.click={@number = random_number()}
        >
          <Icon name={icons.dices}/>
        </button>
        <output>
          if @number is some(chosen) {
            {town_name(chosen)}
          } else {
            "Choose from 1 to {town_count}."
          }
        </output>
      </div>
      <p class="note">
        "A number always brings the same households, so a friend can try your town. "
        "{town_name(session.record.number)} is number {session.record.number}. "
        "Any game of yours that has a move stays in My towns."
      </p>
      <footer>
        <button type="button" on.click={on.close()}>"Cancel"</button>
        <button class="primary" disabled={@number is none}>"Start"</button>
      </footer>
    </form>
  </dialog.Dialog>
}

fn random_number() -> TownNumber { 1 + Random.below(town_count) }
