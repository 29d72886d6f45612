// The game that's showing, and all that the player can do with it.
import widgets/dialog
import widgets/toasts
import ./dialogs
import ./rules/arrivals { TownNumber }
import ./rules/commissions { Commission }
import ./rules/comparison
import ./rules/game { Game }
import ./rules/island { Plot }
import ./rules/ledger { Ledger }
import ./sharing
import ./shelf
import ./timeline
import ./words

// This stands in while there's no game to show, and is saved from its first move.
const first_town = Ledger(1, :fountains)

const changed_elsewhere = "Another tab has just used that game, so nothing was done."

// Whether another tab has deleted this one's game, and the player is yet to be told.
var is_deletion_untold = false

live saved_history = shelf.open_game?.history()
live has_saved_game = @saved_history is not none
pub live is_unreadable = shelf.open_key is not none and not @has_saved_game

live own_game: Ledger = if @has_saved_game and shelf.open_game is some(saved) {
  saved
} else {
  first_town
}

pub live record: Ledger = sharing.shared_game else @own_game

pub live history: List<Game> =
  sharing.shared_game?.history() else @saved_history else [Game(first_town.number)]

// The game as it was at the move that's showing.
pub live current = @history[timeline.move]
pub live outcome = comparison.compare(@current)

pub live can_build = not timeline.is_looking_back and not sharing.is_shared
pub live can_undo = @can_build and not @record.moves.is_empty()

task report_unreadable_game {
  run while @is_unreadable and not sharing.is_shared
  restart on shelf.open_key

  toasts.show(
    "Your saved game couldn’t be read, so this is a new one.",
    kind: :warning,
    duration: 0s,
  )
}

// A shared town stays on the screen, so there the news waits for "Back to my town".
task report_deleted_game {
  run while @is_deletion_untold and not sharing.is_shared

  toasts.show(
    "The game that this tab was showing was deleted in another tab.",
    kind: :warning,
    duration: 0s,
  )

  @is_deletion_untold = false
}

pub fn place(plot: Plot) {
  if not @can_build or dialogs.is_news_on_its_way { return }
  if @current.objection_to(plot) is some(refusal) {
    return toasts.show(words.refusal(refusal), duration: 3s)
  }

  if was_behind() { return }
  elections_held = @current.elections.size
  if @has_saved_game {
    shelf.build(plot)
  } else {
    shelf.begin_first_town(Ledger { ..first_town, moves: [plot] })
  }

  if @current.elections.size > elections_held { dialogs.announce(:gazette(elections_held)) }
  if @current.is_over() { dialogs.announce(:report) }
}

pub fn undo() {
  if not @can_undo or was_behind() { return }
  dialogs.close()
  shelf.undo()
}

pub fn start(number: TownNumber, commission: Commission) { begin(Ledger(number, commission)) }

pub fn play_on() { begin(@record.up_to(timeline.move)) }

fn begin(take game: Ledger) {
  shelf.catch_up()
  shelf.begin(game)
  show_chosen_game()
}

// The player has left the last game, and so needn't hear what became of it.
fn show_chosen_game() {
  @is_deletion_untold = false
  back_to_my_town()
}

pub fn back_to_my_town() {
  claim never uses Storage.set

  sharing.leave()
  timeline.back_to_today()
}

pub fn show_my_towns() {
  shelf.catch_up()
  dialogs.show(:my_towns)
}

pub fn open(key: Str) {
  shelf.catch_up()
  if shelf.open(key) { show_chosen_game() } else { toasts.show(changed_elsewhere) }
}

// The open game can't be deleted, unless it's unreadable and so isn't the one that shows.
pub fn can_delete(key: Str) -> Bool { shelf.open_key != key or @is_unreadable }

// Only the game that the player was asked about goes, and not what another tab has made of it.
pub action delete(key: Text, question: Text, detail: Text) {
  skip if running

  seen = copy shelf.kept.games.get(key)
  if not await dialog.confirm(question, detail: detail, accept: "Delete", is_destructive: true) {
    return
  }

  shelf.catch_up()
  if shelf.kept.games.get(key) != seen or not can_delete(key) {
    return toasts.show(changed_elsewhere)
  }

  shelf.delete(key)
}

pub fn note_deletion() { @is_deletion_untold = true }

// Someone who's looking back can go on doing so while another tab plays the same game.
pub fn follow_other_tab(is_same_game: Bool) {
  if sharing.is_shared { return }
  if is_same_game and timeline.is_looking_back { dialogs.close() } else { timeline.back_to_today() }
}

// A tab that was asleep may be showing an old game. Then it only catches up.
fn was_behind() -> Bool {
  has_moved_on = shelf.catch_up()
  if has_moved_on and not @is_deletion_untold {
    toasts.show("The game has moved on in another tab. Here’s how it stands.")
  }

  has_moved_on
}
