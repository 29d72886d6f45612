// Keeps the archive in the browser. Each game has a key of its own, so that neither damage nor
// another tab's save can spoil the others.
import page
import ./removals
import ./rules/archive { Archive, Kept }
import ./rules/entry
import ./rules/island { Plot }
import ./rules/ledger { Ledger }

// Every key of the page's begins with this.
pub const key_prefix = "game"

// A new player's first town goes under this key, so that two tabs that show it are in one game. So
// did the only game that was kept before the archive.
const first_key = key_prefix

// The bookmark is the key of the game that was last opened in any tab. It's read only as the page
// loads. If a tab followed the others from game to game, a click that was meant for one could land
// in another.
const bookmark_key = "game.open"

// An archive, with the texts that the browser held when it was last compared with them.
data Shelf { archive: Archive, texts: Map<Text, Text> = Map() }

var shelf = loaded()
var is_bookmark_saved = true

pub live archive = @shelf.archive
pub live is_saved = @archive.unsaved.is_empty() and @is_bookmark_saved

// Takes in whatever other tabs have saved or removed.
pub fn refresh() { @shelf = refreshed(@shelf) }

// If the open game has gone, opens the one that was changed last.
pub fn fall_back() { @shelf.archive.fall_back(new_key()) }

pub fn begin(take key: Text, game: Ledger) {
  @shelf.archive.begin(key, game)
  @is_bookmark_saved = false
  save()
}

pub fn build(plot: Plot) {
  @shelf.archive.build(@archive.open_key, plot)
  save()
}

pub fn undo() {
  @shelf.archive.undo(@archive.open_key)
  save()
}

// Returns false if the game has gone.
pub fn open(key: Str) -> Bool {
  if @archive.ledger_of(key) is none { return false }
  @shelf.archive.open(key)
  @is_bookmark_saved = false
  save()
  true
}

pub fn delete(key: Str) {
  @shelf.archive.delete(key)
  if key == @archive.open_key { fall_back() }
  save()
}

pub fn new_key() -> Text { "{key_prefix}/{page.uuid()}" }

fn loaded() -> Shelf {
  var found = refreshed(Shelf { archive: Archive(Storage.get(:local, bookmark_key) else "") })
  found.archive.fall_back(first_key)
  found
}

fn refreshed(take known: Shelf) -> Shelf {
  var texts = Map<Text, Text>()
  for key in Storage.keys(:local) {
    if key != first_key and not key.starts_with("{key_prefix}/") { continue }
    text = Storage.get(:local, key) else continue
    if known.texts.get(key) != text { known.archive.take_in(key, read(text), new_key()) }
    texts[key] = text
  }

  for key, _ in known.texts {
    if not texts.has(key) {
      known.archive.take_in_removal(key, removals.reason_for(key), new_key())
    }
  }

  Shelf { archive: known.archive, texts }
}

fn read(text: Str) -> Kept { :game(entry.parse(text) else return :unreadable) }

// Whatever the browser refuses stays unsaved, and is tried again after the next change.
fn save() {
  write_games()
  move_bookmark()
  if remove_games() {
    // That may have made room.
    write_games()
    move_bookmark()
  }
}

fn write_games() {
  for key in copy @archive.unsaved {
    some(:game(changed)) = @archive.games.get(key) else continue
    text = changed.text()
    if not Storage.set(:local, key, text) { continue }
    @shelf.texts[key] = text
    @shelf.archive.mark_saved(key)
  }
}

// A reload isn't sent to a game that's yet to be saved.
fn move_bookmark() {
  if @is_bookmark_saved { return }
  key = copy @archive.open_key
  @is_bookmark_saved = @shelf.texts.has(key) and Storage.set(:local, bookmark_key, key)
}

// Returns whether any were removed.
fn remove_games() -> Bool {
  waiting = @archive.unsaved.size
  for key in copy @archive.unsaved {
    if @archive.games.has(key) { continue }

    // The note comes first, since another tab may hear of the removal at once.
    if @shelf.texts.has(key) and @archive.removals.get(key) is some(why) { removals.note(key, why) }
    if not Storage.set(:local, key, none) { continue }
    _ = @shelf.texts.swap_remove(key)
    @shelf.archive.mark_saved(key)
  }

  @archive.unsaved.size < waiting
}
