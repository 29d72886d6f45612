// A game as the part of an address that follows the #, which is never sent to a server. It's the
// same JSON that's saved, so it has the edition, and it can't be read without its closing brace.
import codec
import json
import ./ledger { Ledger }

pub fn write(game: Ledger) -> Text { codec.base64_url(json.encode(game)) }

// Returns none unless it holds a game that could have been played.
pub fn read(fragment: Str) -> Ledger? {
  claim if result is some(game) { game.history() is not none }

  bytes = try codec.from_base64_exact(fragment, codec.base64_url_safe)
  ledger.parse(try bytes.utf8())
}

// A link gives back the same town, commission, edition and moves.
pub proof fn a_link_holds_its_game(game: Ledger) {
  claim if write(game) returns fragment {
    if game.replay() returns some(_) {
      if read(fragment) returns found { found == game }
    }
  }
}
