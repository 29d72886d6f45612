// All of a player's games, and every way that they can change.
import ./entry { Entry }
import ./island { Plot }
import ./ledger { Ledger }

pub type Kept = game(Entry) | unreadable

pub type Archive {
  // Each is under the key that the browser saves it by.
  pub readonly games: Map<Text, Kept> = Map(),
  // The key of the game that was last opened.
  pub readonly bookmark: Text? = none,
  // The keys whose games have changed or gone since the browser last saved them.
  pub readonly unsaved: Set<Text> = Set(),
}

pub fn Archive.new() -> Archive { Archive {} }

// It's none if the game is missing or unreadable.
pub fn Archive.ledger_of(self, key: Str) -> Ledger? {
  if @games.get(key) is some(:game(kept)) { kept.ledger } else { none }
}

// The bookmark's game, or if that's gone, the one that was changed last.
pub fn Archive.open_key(self) -> Text? {
  if @bookmark is some(key) and @games.has(key) { return key }
  @newest_first().first()
}

pub fn Archive.newest_first(self) -> List<Text> {
  @games.map((key, kept) => (-changed(kept), key)).sorted().map(((_, key)) => key)
}

// Opens a new game.
pub fn Archive.begin(edit self, key: Str, take game: Ledger) {
  require not @games.has(key)

  @leave()
  @write(key, game)
  @bookmark = key
}

pub fn Archive.open(edit self, key: Str) {
  if not @games.has(key) { return }
  if @open_key() != key { @leave() }
  @bookmark = key
}

pub fn Archive.build(edit self, key: Str, plot: Plot) {
  game = @ledger_of(key) else return
  @write(key, Ledger { ..game, moves: game.moves + [plot] })
}

pub fn Archive.undo(edit self, key: Str) {
  game = @ledger_of(key) else return
  if not game.moves.is_empty() { @write(key, game.up_to(game.moves.size - 1)) }
}

pub fn Archive.delete(edit self, key: Str) {
  _ = @games.swap_remove(key)
  @unsaved.add(key)
}

// Takes in what another tab has saved under a key, which is none if it deleted the game. If this
// tab has a version that it couldn't save, that goes on under the spare key.
pub fn Archive.take_in(edit self, key: Str, found: Kept?, spare: Str) {
  require spare != key and not @games.has(spare)

  if @unsaved.has(key) and @games.get(key) is some(mine) {
    if @open_key() == key { @bookmark = spare }
    @games[spare] = mine
    @unsaved.add(spare)
  }

  if found is some(theirs) { @games[key] = theirs } else { _ = @games.swap_remove(key) }
  @mark_saved(key)
}

// Opens the game that another tab has. That tab has seen to the one that it left.
pub fn Archive.follow(edit self, key: Text?) { @bookmark = key }

pub fn Archive.mark_saved(edit self, key: Str) { _ = @unsaved.swap_remove(key) }

// A game that has no moves isn't worth keeping.
fn Archive.leave(edit self) {
  key = @open_key() else return
  if @ledger_of(key) is some(game) and game.moves.is_empty() { @delete(key) }
}

fn Archive.write(edit self, key: Str, take game: Ledger) {
  latest = @games.map((_, kept) => changed(kept)).max() else 0
  @games[key] = :game(Entry(game, latest + 1))
  @unsaved.add(key)
}

fn changed(kept: Kept) -> Int {
  match kept {
    :game(found) => found.changed
    :unreadable => 0
  }
}
