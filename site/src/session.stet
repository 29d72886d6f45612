// The game that's being played, which is saved in the browser, and all the ways to change it.
import storage
import widgets/toasts
import ./dialogs
import ./rules/arrivals { TownNumber, town_name }
import ./rules/commissions { Commission, Goal }
import ./rules/comparison
import ./rules/island { Plot }
import ./rules/ledger { Ledger }
import ./timeline
import ./words

live saved = storage.slot(
  "game",
  Ledger(1, :fountains),
  from_text: ledger.parse,
  on.outside_change: timeline.back_to_today(),
)

pub live record = @saved.value
pub live history = @record.history() else panic("a move was saved that isn't allowed")

// The game as it was at the move that's showing.
pub live current = @history[timeline.move]
pub live outcome = comparison.compare(@current)

pub live can_build = not timeline.is_looking_back
pub live can_undo = @can_build and not @record.moves.is_empty()

task report_unreadable_game {
  run while @saved.is_unreadable

  toasts.show(
    "Your saved game couldn’t be read, so this is a new one.",
    kind: :warning,
    duration: 0s,
  )
}

// A forecast doesn't count toward a goal.
pub fn has_met(goal: Goal) -> Bool {
  not @outcome.is_forecast and goal.is_met(@outcome, @current.town.pleased_households())
}

pub fn place(plot: Plot) {
  if not @can_build or dialogs.is_news_on_its_way { return }
  if @current.objection_to(plot) is some(refusal) {
    return toasts.show(words.refusal(refusal), duration: 3s)
  }

  elections_held = @current.elections.size
  if not save(Ledger { ..@record, moves: @record.moves + [plot] }) { return }
  if @current.elections.size > elections_held { dialogs.announce(:gazette(elections_held)) }
  if @current.is_over() { dialogs.announce(:report) }
}

pub fn undo() {
  if not @can_undo { return }
  dialogs.close()
  save(@record.up_to(@record.moves.size - 1))
}

pub fn start(number: TownNumber, commission: Commission) { switch_to(Ledger(number, commission)) }

// A slip of the hand can get here, so the game that's replaced is offered back.
action switch_to(next: Ledger) {
  overlap if running

  timeline.back_to_today()
  replaced = copy @record
  if not save(next) or replaced.moves.is_empty() { return }
  notice = "Your game in {town_name(replaced.number)} has been replaced."
  if await toasts.show_with_button(notice, "Bring it back", duration: 20s) { switch_to(replaced) }
}

// A tab that was asleep may be showing an old game. Then it only catches up, and this returns
// false.
fn save(next: Ledger) -> ignorable Bool {
  shown = copy @record
  is_saved = @saved.change(newest => {
    if newest != shown { return false }
    newest = copy next
    true
  })

  if not is_saved {
    toasts.show("The game has moved on in another tab. Here’s how it stands.")
  }

  is_saved
}
