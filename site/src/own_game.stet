// Which game this tab is in, and what other tabs have done to it. It's the game that shows, unless
// a shared town is in front of it.
import storage
import widgets/toasts
import ./dialogs
import ./rules/archive { Kept }
import ./rules/game { Game }
import ./rules/island { Plot }
import ./rules/ledger { Ledger }
import ./sharing
import ./shelf
import ./timeline

// What the tab finds under its key.
type Found = saved(ledger: Ledger, history: List<Game>) | missing | unreadable

// What other tabs have done to this one's game.
pub type Fate =
  | unchanged
  | changed
  // This tab had changes that it couldn't save, so its version goes on as a game of its own.
  | forked
  | deleted

// This stands in for a game that's missing or unreadable, and is saved from its first move.
const first_town = Ledger(1, :fountains)

// Whether another tab has deleted this one's game, and the player is yet to be told.
var is_deletion_untold = false

live open_key = shelf.archive.open_key
live kept: Kept? = shelf.archive.games.get(@open_key)

// The archive takes a sealed game on trust, so a replay may yet find it unreadable.
live found: Found = match @kept {
  some(:game(entry)) if entry.ledger.history() is some(games) => :saved(entry.ledger, games)
  some(_) => :unreadable
  none => :missing
}

pub live ledger: Ledger = if @found is :saved(saved, _) { saved } else { first_town }

pub live history: List<Game> = if @found is :saved(_, games) {
  games
} else {
  [Game(first_town.number)]
}

live other_tabs = storage.watch(shelf.key_prefix, on.outside_change: catch_up())

task report_unreadable_game {
  run while @found is :unreadable and not sharing.is_shared
  restart on @open_key

  toasts.show(
    "Your saved game couldn’t be read, so this is a new one.",
    kind: :warning,
    duration: 0s,
  )
}

// A shared town stays on the screen, so there the news waits for "Back to my town".
task report_deleted_game {
  run while @is_deletion_untold and not sharing.is_shared

  toasts.show(
    "The game that this tab was showing was deleted in another tab.",
    kind: :warning,
    duration: 0s,
  )

  @is_deletion_untold = false
}

// Whether the tab is in the saved game that has this key.
pub fn is_playing(key: Str) -> Bool { key == @open_key and @found is :saved(_, _) }

// Whether the tab has tried to open the game that has this key, and couldn't read it.
pub fn has_failed_to_open(key: Str) -> Bool { key == @open_key and @found is :unreadable }

pub fn build(plot: Plot) {
  first_move = Ledger { ..first_town, moves: [plot] }
  match @found {
    :saved(_, _) => shelf.build(plot)
    :missing => shelf.begin(@open_key, first_move)
    // The unreadable game stays as it is, until the player deletes it.
    :unreadable => shelf.begin(shelf.new_key(), first_move)
  }
}

// A player who begins or opens another game needn't hear what became of the last.
pub fn begin(chosen: Ledger) {
  catch_up()
  shelf.begin(shelf.new_key(), chosen)
  @is_deletion_untold = false
}

// Returns false if the game has gone.
pub fn open(key: Str) -> Bool {
  catch_up()
  if not shelf.open(key) { return false }
  @is_deletion_untold = false
  true
}

// A tab that was asleep has missed what the others saved, so this comes before any change.
pub fn catch_up() -> ignorable Fate {
  claim never uses Storage.set

  (key, before) = copy (@open_key, @kept)
  shelf.refresh()
  fate = if @open_key == key { fate_between(before, @kept) } else { Fate.forked }
  if fate == :deleted {
    shelf.fall_back()
    @is_deletion_untold = true
  }

  if fate == :unchanged or sharing.is_shared { return fate }

  // Someone who's looking back can go on doing so while another tab plays the same game.
  if fate == :changed and timeline.is_looking_back {
    dialogs.close()
  } else {
    timeline.back_to_today()
  }

  fate
}

// A tab that was asleep may be showing an old game. Then it only catches up, and returns true.
pub fn was_behind() -> Bool {
  fate = catch_up()
  if fate is :changed | :forked {
    toasts.show("The game has moved on in another tab. Here’s how it stands.")
  }

  fate != :unchanged
}

// The archive holds on to a town that another tab has only left, so one that's gone was deleted.
fn fate_between(before: Kept?, after: Kept?) -> Fate {
  match (before, after) {
    (some(:game(_)), none) => :deleted
    (some(:game(was)), some(:game(now))) if was.ledger == now.ledger => :unchanged
    else => if before == after { :unchanged } else { :changed }
  }
}
