// All of a player's games, and every way that they can change.
import ./entry { Entry }
import ./island { Plot }
import ./ledger { Ledger }

pub type Kept = game(Entry) | unreadable

pub type Archive {
  // Each is under the key that the browser saves it by.
  pub readonly games: Map<Text, Kept> = Map(),
  // The key of the game that was last opened.
  bookmark: Text?,
  // The keys whose games have changed or gone since the browser last saved them.
  pub readonly unsaved: Set<Text> = Set(),
}

// Whether a game is unreadable or has a move, so that a player would miss it.
spec fn is_precious(kept: Kept) -> Bool {
  not (kept is :game(found) and found.ledger.moves.is_empty())
}

// Whether every such game is just as it was, apart from the one under this key.
spec fn spares_the_rest(before: Archive, after: Archive, except: Str) -> Bool {
  every key, kept in before.games {
    key == except or not is_precious(kept) or after.games.get(key) == kept
  }
}

// Whether two ledgers differ only in that the second has one more move.
spec fn is_one_move_on(first: Ledger, second: Ledger) -> Bool {
  (first.number, first.commission, first.edition)
      == (second.number, second.commission, second.edition)
    and second.moves.size == first.moves.size + 1
    and first.moves.is_prefix_of(second.moves)
}

// Whether the browser will be asked to save all that has changed, and all that it was yet to save.
spec fn notes_each_change(before: Archive, after: Archive) -> Bool {
  every key: Text {
    after.unsaved.has(key)
      or (after.games.get(key) == before.games.get(key) and not before.unsaved.has(key))
  }
}

pub fn Archive.new(bookmark: Text? = none) -> Archive { Archive { bookmark } }

// It's none if the game is missing or unreadable.
pub fn Archive.ledger_of(self, key: Str) -> Ledger? {
  if @games.get(key) is some(:game(kept)) { kept.ledger } else { none }
}

// The bookmark's game, or if that's gone, the one that was changed last.
pub fn Archive.open_key(self) -> Text? {
  if @bookmark is some(key) and @games.has(key) { return key }
  @newest_first().first()
}

pub fn Archive.newest_first(self) -> List<Text> {
  @games.map((key, kept) => (-changed(kept), key)).sorted().map(((_, key)) => key)
}

// Opens a new game.
pub fn Archive.begin(edit self, key: Str, take game: Ledger) {
  require not @games.has(key)
  claim @open_key() == key and @ledger_of(key) == game
  claim spares_the_rest(old self, self, key) and notes_each_change(old self, self)

  @leave()
  @write(key, game)
  @bookmark = key
}

pub fn Archive.open(edit self, key: Str) {
  claim if (old @games).has(key) { @open_key() == key }
  claim @games.get(key) == (old @games).get(key)
  claim spares_the_rest(old self, self, key) and notes_each_change(old self, self)

  if not @games.has(key) { return }
  if @open_key() != key { @leave() }
  @bookmark = key
}

pub fn Archive.build(edit self, key: Str, plot: Plot) {
  claim match old @ledger_of(key) {
    some(before) => @ledger_of(key) is some(after)
      and is_one_move_on(before, after)
      and after.moves.last() == plot
    none => identical(self, old self)
  }

  claim spares_the_rest(old self, self, key) and notes_each_change(old self, self)

  game = @ledger_of(key) else return
  @write(key, Ledger { ..game, moves: game.moves + [plot] })
}

pub fn Archive.undo(edit self, key: Str) {
  claim match old @ledger_of(key) {
    some(before) if before.moves.size > 0 =>
      @ledger_of(key) is some(after) and is_one_move_on(after, before)
    else => identical(self, old self)
  }

  claim spares_the_rest(old self, self, key) and notes_each_change(old self, self)

  game = @ledger_of(key) else return
  if not game.moves.is_empty() { @write(key, game.up_to(game.moves.size - 1)) }
}

pub fn Archive.delete(edit self, key: Str) {
  claim not @games.has(key)
  claim spares_the_rest(old self, self, key) and notes_each_change(old self, self)

  _ = @games.swap_remove(key)
  @unsaved.add(key)
}

// Takes in what another tab has saved under a key, which is none if it deleted the game. If this
// tab has a version that it couldn't save, that goes on under the spare key.
pub fn Archive.take_in(edit self, key: Str, found: Kept?, spare: Str) {
  require spare != key and not @games.has(spare)
  claim @games.get(key) == found and spares_the_rest(old self, self, key)
  claim if (old @unsaved).has(key) and (old @games).has(key) {
    @games.get(spare) == (old @games).get(key) and @unsaved.has(spare)
  }

  claim every other in old @unsaved { other == key or @unsaved.has(other) }

  if @unsaved.has(key) and @games.get(key) is some(mine) {
    if @open_key() == key { @bookmark = spare }
    @games[spare] = mine
    @unsaved.add(spare)
  }

  if found is some(theirs) { @games[key] = theirs } else { _ = @games.swap_remove(key) }
  @mark_saved(key)
}

// Keeps the open game open, whichever is changed next.
pub fn Archive.stay(edit self) {
  claim @games == old @games and @unsaved == old @unsaved

  @bookmark = @open_key()
}

pub fn Archive.mark_saved(edit self, key: Str) { _ = @unsaved.swap_remove(key) }

// A game that has no moves isn't worth keeping.
fn Archive.leave(edit self) {
  key = @open_key() else return
  if @ledger_of(key) is some(game) and game.moves.is_empty() { @delete(key) }
}

fn Archive.write(edit self, key: Str, take game: Ledger) {
  latest = @games.map((_, kept) => changed(kept)).max() else 0
  @games[key] = :game(Entry(game, latest + 1))
  @unsaved.add(key)
}

fn changed(kept: Kept) -> Int {
  match kept {
    :game(found) => found.changed
    :unreadable => 0
  }
}
