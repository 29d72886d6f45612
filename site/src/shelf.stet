// Keeps the archive in the browser. Each game has a key of its own, so that neither damage nor
// another tab's save can spoil the others.
import page
import storage
import ./removals
import ./rules/archive { Archive, Kept }
import ./rules/entry
import ./rules/island { Plot }
import ./rules/ledger { Ledger }
import ./session

// A new player's first town goes under this key, so that two tabs that show it are in one game. So
// did the only game that was kept before the archive.
const first_key = "game"
const bookmark_key = "game.open"

// An archive, with the texts that the browser held when it was last compared with them.
data Shelf { kept: Archive, texts: Map<Text, Text> = Map() }

// The bookmark is read only as the page loads. If a tab followed the others from game to game, a
// click that was meant for one could land in another.
var shelf = loaded()
var is_bookmark_saved = true
live other_tabs = storage.watch(first_key, on.outside_change: catch_up())

pub live kept = @shelf.kept
pub live open_key = @kept.open_key()
pub live open_game = if @open_key is some(key) { @kept.ledger_of(key) } else { none }
pub live is_saved = @kept.unsaved.is_empty() and @is_bookmark_saved

// A tab that was asleep has missed what the others saved, so this comes before any change. It
// returns whether the open game is no longer as it was.
pub fn catch_up() -> ignorable Bool {
  claim never uses Storage.set

  before = copy (@open_key, @open_game)
  @shelf = caught_up(@shelf)
  if before.1 is not none and @open_key is none {
    @shelf.kept.fall_back(new_key())
    session.note_deletion()
  }

  has_moved_on = (@open_key, @open_game) != before
  if has_moved_on {
    session.follow_other_tab(is_same_game: @open_key == before.0)
  }

  has_moved_on
}

pub fn begin(game: Ledger) { begin_under(new_key(), game) }

// Saves the town that stood in for a game that was missing or unreadable.
pub fn begin_first_town(game: Ledger) {
  begin_under(if @open_key is none { @kept.bookmark } else { new_key() }, game)
}

fn begin_under(take key: Text, game: Ledger) {
  @shelf.kept.begin(key, game)
  @is_bookmark_saved = false
  save()
}

pub fn build(plot: Plot) {
  @shelf.kept.build(@open_key else return, plot)
  save()
}

pub fn undo() {
  @shelf.kept.undo(@open_key else return)
  save()
}

// Returns false if the game has gone.
pub fn open(key: Str) -> Bool {
  if @kept.ledger_of(key) is none { return false }
  @shelf.kept.open(key)
  @is_bookmark_saved = false
  save()
  true
}

pub fn delete(key: Str) {
  was_open = @open_key == key
  @shelf.kept.delete(key)
  if was_open { @shelf.kept.fall_back(new_key()) }
  save()
}

fn new_key() -> Text { "{first_key}/{page.uuid()}" }

fn loaded() -> Shelf {
  var found = caught_up(Shelf { kept: Archive(Storage.get(:local, bookmark_key) else "") })
  found.kept.fall_back(first_key)
  found
}

fn caught_up(take known: Shelf) -> Shelf {
  var texts = Map<Text, Text>()
  for key in Storage.keys(:local) {
    if key != first_key and not key.starts_with("{first_key}/") { continue }
    text = Storage.get(:local, key) else continue
    if known.texts.get(key) != text { known.kept.take_in(key, read(text), new_key()) }
    texts[key] = text
  }

  for key, _ in known.texts {
    if not texts.has(key) {
      known.kept.take_in_removal(key, removals.reason_for(key), new_key())
    }
  }

  Shelf { kept: known.kept, texts }
}

fn read(text: Str) -> Kept { :game(entry.parse(text) else return :unreadable) }

// Whatever the browser refuses stays unsaved, and is tried again after the next change.
fn save() {
  write_games()
  move_bookmark()
  if remove_games() {
    // That may have made room.
    write_games()
    move_bookmark()
  }
}

fn write_games() {
  for key in copy @kept.unsaved {
    some(:game(changed)) = @kept.games.get(key) else continue
    text = changed.text()
    if not Storage.set(:local, key, text) { continue }
    @shelf.texts[key] = text
    @shelf.kept.mark_saved(key)
  }
}

// A reload isn't sent to a game that's yet to be saved.
fn move_bookmark() {
  if @is_bookmark_saved { return }
  key = copy @open_key else return
  @is_bookmark_saved = @shelf.texts.has(key) and Storage.set(:local, bookmark_key, key)
}

// Returns whether any were removed.
fn remove_games() -> Bool {
  waiting = @kept.unsaved.size
  for key in copy @kept.unsaved {
    if @kept.games.has(key) { continue }

    // The note comes first, since another tab may hear of the removal at once.
    if @shelf.texts.has(key) and @kept.removals.get(key) is some(why) { removals.note(key, why) }
    if not Storage.set(:local, key, none) { continue }
    _ = @shelf.texts.swap_remove(key)
    @shelf.kept.mark_saved(key)
  }

  @kept.unsaved.size < waiting
}
