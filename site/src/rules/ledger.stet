// What's saved of a game. It's only the moves, so the town is always rebuilt by the rules, and no
// saved text can bring in a map that the clerk didn't draw.
import json { Json }
import ./arrivals { TownNumber }
import ./clerk { Powers }
import ./commissions { Commission }
import ./game { Game }
import ./island { Plot }

pub data Ledger {
  number: TownNumber,
  commission: Commission,
  moves: List<Plot> = [],
  // A game that was saved without this was begun before the clerk could redraw.
  powers: Powers = :handovers_only,
}

pub Ledger is Json

pub fn Ledger.new(number: TownNumber, commission: Commission) -> Ledger {
  Ledger { number, commission, powers: :full }
}

// The same game, as it was after this many moves.
pub fn Ledger.up_to(self, move: Int) -> Ledger {
  require 0 <= move <= @moves.size

  Ledger { ..self, moves: @moves[..move] }
}

// The game before its first move, and after each. Returns none if one of the moves isn't allowed.
pub fn Ledger.history(self) -> List<Game>? {
  var played = Game(@number, powers: @powers)
  var games: List<Game> = [played]
  for plot in @moves {
    played.play(plot) catch _ { return none }
    games.push(played)
  }

  games
}

// Returns none if one of the moves isn't allowed.
pub fn Ledger.replay(self) -> Game? { (try @history()).last() }

// Returns none unless the text is a game that could have been played.
pub fn parse(text: Str) -> Ledger? {
  saved = try json.try_decode<Ledger>(text)
  if saved.replay() is none { none } else { saved }
}

expect parse(`{"number":3,"commission":"markets","moves":[45]}`)
  == Ledger { number: 3, commission: :markets, moves: [45] }

expect parse(`{"number":3,"commission":"markets","moves":[45,45]}`) is none
expect parse(`{"number":3,"commission":"markets","moves":[91]}`) is none
