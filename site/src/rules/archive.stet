// All of a player's games, and every way that they can change.
import ./entry { Entry }
import ./island { Plot }
import ./ledger { Ledger }

// What the archive has under one key.
pub type Kept = game(Entry) | unreadable

// Why a game has gone. It's either been left with no moves, or deleted by the player.
pub type Removal = left | deleted

pub type Archive {
  // Each is under the key that the browser saves it by.
  pub readonly games: Map<Text, Kept> = Map(),
  // The key of this tab's game. A new player's first town isn't there until its first move.
  pub readonly open_key: Text,
  // The keys whose games have changed or gone since the browser last saved them.
  pub readonly unsaved: Set<Text> = Set(),
  // Why those have gone, if they were readable, so that another tab may be showing them.
  pub readonly removals: Map<Text, Removal> = Map(),
}

// Whether a game is unreadable or has a move, so that a player would miss it.
spec fn is_precious(kept: Kept) -> Bool {
  not (kept is :game(found) and found.ledger.moves.is_empty())
}

// Whether every such game is just as it was, apart from the one under this key.
spec fn spares_the_rest(before: Archive, after: Archive, except: Str) -> Bool {
  every key, kept in before.games {
    key == except or not is_precious(kept) or after.games.get(key) == kept
  }
}

spec fn is_same_town(first: Ledger, second: Ledger) -> Bool {
  (first.number, first.commission, first.edition)
    == (second.number, second.commission, second.edition)
}

// Whether two ledgers differ only in that the second has one more move.
spec fn is_one_move_on(first: Ledger, second: Ledger) -> Bool {
  is_same_town(first, second)
    and second.moves.size == first.moves.size + 1
    and first.moves.is_prefix_of(second.moves)
}

// Whether the browser will be asked to save all that has changed, and all that it was yet to save.
spec fn notes_each_change(before: Archive, after: Archive) -> Bool {
  every key: Text {
    after.unsaved.has(key)
      or (after.games.get(key) == before.games.get(key) and not before.unsaved.has(key))
  }
}

// Whether all that was yet to be saved still is, after news of the game under `key`. This tab's
// version of that game has to go on under the spare key.
spec fn keeps_unsaved_games(before: Archive, after: Archive, key: Str, spare: Str) -> Bool {
  (every other in before.unsaved { other == key or after.unsaved.has(other) })
    and if before.unsaved.has(key) and before.games.has(key) {
      after.games.get(spare) == before.games.get(key) and after.unsaved.has(spare)
    }
}

// Whether this tab is still in its game after such news, or in its own version of it.
spec fn stays_in_its_game(before: Archive, after: Archive, key: Str, spare: Str) -> Bool {
  open = before.open_key
  (after.open_key == open or (open == key and before.games.has(key) and after.open_key == spare))
    and if before.games.has(open) and (open != key or before.unsaved.has(key)) {
      after.games.get(after.open_key) == before.games.get(open)
    }
}

pub fn Archive.new(open_key: Text) -> Archive { Archive { open_key } }

// It's none if the game is missing or unreadable.
pub fn Archive.ledger_of(self, key: Str) -> Ledger? {
  if @games.get(key) is some(:game(kept)) { kept.ledger } else { none }
}

pub fn Archive.newest_first(self) -> List<Text> {
  @games.map((key, kept) => (-changed(kept), key)).sorted().map(((_, key)) => key)
}

// Opens a new game.
pub fn Archive.begin(edit self, key: Str, take game: Ledger) {
  require not @games.has(key)
  claim @open_key == key and @ledger_of(key) == game
  claim spares_the_rest(old self, self, key) and notes_each_change(old self, self)

  @leave()
  @write(key, game)
  @open_key = key
}

pub fn Archive.open(edit self, key: Str) {
  claim if (old @games).has(key) { @open_key == key }
  claim @games.get(key) == (old @games).get(key)
  claim spares_the_rest(old self, self, key) and notes_each_change(old self, self)

  if not @games.has(key) { return }
  if @open_key != key { @leave() }
  @open_key = key

  // This may be the last tab that has it.
  if @is_empty(key) { @unsaved.add(key) }
}

pub fn Archive.build(edit self, key: Str, plot: Plot) {
  claim match old @ledger_of(key) {
    some(before) => @ledger_of(key) is some(after)
      and is_one_move_on(before, after)
      and after.moves.last() == plot
    none => identical(self, old self)
  }

  claim spares_the_rest(old self, self, key) and notes_each_change(old self, self)

  game = @ledger_of(key) else return
  @write(key, Ledger { ..game, moves: game.moves + [plot] })
}

pub fn Archive.undo(edit self, key: Str) {
  claim match old @ledger_of(key) {
    some(before) if before.moves.size > 0 =>
      @ledger_of(key) is some(after) and is_one_move_on(after, before)
    else => identical(self, old self)
  }

  claim spares_the_rest(old self, self, key) and notes_each_change(old self, self)

  game = @ledger_of(key) else return
  if not game.moves.is_empty() { @write(key, game.up_to(game.moves.size - 1)) }
}

pub fn Archive.delete(edit self, key: Str) {
  claim not @games.has(key)
  claim spares_the_rest(old self, self, key) and notes_each_change(old self, self)

  @remove(key, :deleted)
}

// Takes in what another tab has saved under a key.
pub fn Archive.take_in(edit self, key: Str, theirs: Kept, spare: Str) {
  require spare != key and not @games.has(spare)
  claim @games.get(key) == theirs and spares_the_rest(old self, self, key)
  claim keeps_unsaved_games(old self, self, key, spare)
  claim stays_in_its_game(old self, self, key, spare)

  @set_aside(key, spare)
  @games[key] = theirs
  @mark_saved(key)
}

// Takes in that another tab has removed a game. If it only left the town that's open here, this tab
// goes on holding it, and saves it again with its next move. A reason that isn't known is guessed.
pub fn Archive.take_in_removal(edit self, key: Str, why: Removal?, spare: Str) {
  require spare != key and not @games.has(spare)
  claim spares_the_rest(old self, self, key)
  claim keeps_unsaved_games(old self, self, key, spare)
  claim stays_in_its_game(old self, self, key, spare)

  // Only the deletion of this tab's own game takes away its town.
  claim if old @ledger_of(@open_key) is some(before) {
    (@ledger_of(@open_key) is some(after) and is_same_town(before, after))
      or (key == old @open_key and (why == :deleted or (why is none and before.moves.size > 0)))
  }

  // No other game is held on to.
  claim if why == :deleted or key != old @open_key { not @games.has(key) }

  was_left = if why is some(reason) { reason == :left } else { @is_empty(key) }
  @set_aside(key, spare)
  if was_left and key == @open_key and @games.get(key) is some(:game(mine)) {
    @games[key] = :game(Entry(mine.ledger.up_to(0), mine.changed))
  } else {
    _ = @games.swap_remove(key)
  }

  @mark_saved(key)
}

// If the open game has gone, opens the one that was changed last, or else waits at the spare key.
pub fn Archive.fall_back(edit self, spare: Str) {
  claim @games == old @games and @unsaved == old @unsaved
  claim if @games.has(old @open_key) { @open_key == old @open_key }

  if not @games.has(@open_key) { @open_key = @newest_first().first() else spare }
}

pub fn Archive.mark_saved(edit self, key: Str) {
  _ = @unsaved.swap_remove(key)
  _ = @removals.swap_remove(key)
}

fn Archive.is_empty(self, key: Str) -> Bool {
  @ledger_of(key) is some(game) and game.moves.is_empty()
}

// If this tab has a version of a game that it couldn't save, that goes on under the spare key, and
// so does the tab if it was in that game.
fn Archive.set_aside(edit self, key: Str, spare: Str) {
  if not @unsaved.has(key) { return }
  mine = copy @games.get(key) else return
  @games[spare] = mine
  @unsaved.add(spare)
  if @open_key == key { @open_key = spare }
}

// A game that has no moves isn't worth keeping.
fn Archive.leave(edit self) {
  if @is_empty(@open_key) { @remove(copy @open_key, :left) }
}

fn Archive.remove(edit self, key: Str, why: Removal) {
  if @games.swap_remove(key) is some(:game(_)) { @removals[key] = why }
  @unsaved.add(key)
}

fn Archive.write(edit self, key: Str, take game: Ledger) {
  latest = @games.map((_, kept) => changed(kept)).max() else 0
  @games[key] = :game(Entry(game, latest + 1))
  @unsaved.add(key)
}

fn changed(kept: Kept) -> Int {
  match kept {
    :game(found) => found.changed
    :unreadable => 0
  }
}
