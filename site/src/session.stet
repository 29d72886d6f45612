// The game that's showing, and all that the player can do with it.
import widgets/dialog
import widgets/toasts
import ./dialogs
import ./own_game
import ./rules/arrivals { TownNumber }
import ./rules/commissions { Commission }
import ./rules/comparison
import ./rules/game { Game }
import ./rules/island { Plot }
import ./rules/ledger { Ledger }
import ./sharing
import ./shelf
import ./timeline
import ./words

const changed_elsewhere = "Another tab has just used that game, so nothing was done."

pub live record: Ledger = sharing.shared_game else own_game.ledger
pub live history: List<Game> = sharing.shared_game?.history() else own_game.history

// The game as it was at the move that's showing.
pub live current = @history[timeline.move]
pub live outcome = comparison.compare(@current)

pub live can_build = not timeline.is_looking_back and not sharing.is_shared
pub live can_undo = @can_build and not @record.moves.is_empty()

pub fn place(plot: Plot) {
  if not @can_build or dialogs.is_news_on_its_way { return }
  if @current.objection_to(plot) is some(refusal) {
    return toasts.show(words.refusal(refusal), duration: 3s)
  }

  if own_game.was_behind() { return }
  elections_held = @current.elections.size
  own_game.build(plot)
  if @current.elections.size > elections_held { dialogs.announce(:gazette(elections_held)) }
  if @current.is_over() { dialogs.announce(:report) }
}

pub fn undo() {
  if not @can_undo or own_game.was_behind() { return }
  dialogs.close()
  shelf.undo()
}

pub fn start(number: TownNumber, commission: Commission) { begin(Ledger(number, commission)) }

pub fn play_on() { begin(@record.up_to(timeline.move)) }

fn begin(take game: Ledger) {
  own_game.begin(game)
  back_to_my_town()
}

pub fn back_to_my_town() {
  claim never uses Storage.set

  sharing.leave()
  timeline.back_to_today()
}

pub fn show_my_towns() {
  own_game.catch_up()
  dialogs.show(:my_towns)
}

pub fn open(key: Str) {
  if own_game.open(key) { back_to_my_town() } else { toasts.show(changed_elsewhere) }
}

// The open game can't be deleted, unless it's unreadable and so isn't the one that shows.
pub fn can_delete(key: Str) -> Bool { not own_game.is_playing(key) }

// Only the game that the player was asked about goes, and not what another tab has made of it.
pub action delete(key: Text, question: Text, detail: Text) {
  skip if running

  seen = copy shelf.archive.games.get(key)
  if not await dialog.confirm(question, detail: detail, accept: "Delete", is_destructive: true) {
    return
  }

  own_game.catch_up()
  if shelf.archive.games.get(key) != seen or not can_delete(key) {
    return toasts.show(changed_elsewhere)
  }

  shelf.delete(key)
}
