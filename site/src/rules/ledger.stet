// What's saved of a game. It's only the moves, so the town is always rebuilt by the rules, and no
// saved text can bring in a map that the clerk didn't draw.
import json { Json }
import ./arrivals { TownNumber }
import ./commissions { Commission }
import ./editions { Edition }
import ./game { Game }
import ./island { Plot }

pub data Ledger {
  number: TownNumber,
  commission: Commission,
  moves: List<Plot> = [],
  // A game that was saved without this was begun before the clerk could redraw.
  edition: Edition = :handovers_only,
}

// The first editions differed only in the clerk's powers.
pub Ledger is Json { edition as "powers" }

pub fn Ledger.new(number: TownNumber, commission: Commission) -> Ledger {
  Ledger { number, commission, edition: editions.latest }
}

// The same game, as it was after this many moves.
pub fn Ledger.up_to(self, move: Int) -> Ledger {
  require 0 <= move <= @moves.size
  claim result.number == @number and result.commission == @commission and result.edition == @edition
  claim result.moves == @moves[..move]

  Ledger { ..self, moves: @moves[..move] }
}

// What comes of playing these moves one after another, or none if one of them is refused.
spec fn played_out(start: Game, moves: [Plot]) -> Game? {
  last = moves.last() else return start
  after(try played_out(start, moves[..moves.size - 1]), last)
}

// The game before its first move, and after each. Returns none if one of the moves isn't allowed.
pub fn Ledger.history(self) -> List<Game>? {
  spec start = Game(@number, edition: @edition)
  claim match result {
    some(games) => games.size == @moves.size + 1
      and every move in 0..games.size { played_out(start, @moves[..move]) == games[move] }
    none => any move in 0..=@moves.size { played_out(start, @moves[..move]) is none }
  }

  var played = Game(@number, edition: @edition)
  var games: List<Game> = [played]
  for at, plot in @moves {
    invariant games.size == at + 1 and identical(played_out(start, @moves[..at]), some(played))

    // Going on never disturbs the games that have been kept.
    invariant every move in 0..games.size { played_out(start, @moves[..move]) == games[move] }

    played = try after(played, plot)
    games.push(played)
  }

  games
}

fn after(take played: Game, plot: Plot) -> Game? {
  played.play(plot) catch _ { return none }
  played
}

// Returns none if one of the moves isn't allowed.
pub fn Ledger.replay(self) -> Game? { (try @history()).last() }

// Returns none unless the text is a game that could have been played.
pub fn parse(text: Str) -> Ledger? {
  saved = try json.try_decode<Ledger>(text)
  if saved.replay() is none { none } else { saved }
}

expect parse(`{"number":3,"commission":"markets","moves":[45]}`)
  == Ledger { number: 3, commission: :markets, moves: [45] }

expect parse(`{"number":3,"commission":"markets","moves":[45,45]}`) is none
expect parse(`{"number":3,"commission":"markets","moves":[91]}`) is none
