// A game as the part of an address that follows the #, which is never sent to a server. It's the
// same JSON that's saved, so it has the clerk, and it can't be read without its closing brace.
import codec
import json
import ./ledger { Ledger }

pub fn write(game: Ledger) -> Text { codec.base64_url(json.encode(game)) }

// Returns none unless it holds a game that could have been played.
pub fn read(fragment: Str) -> Ledger? {
  bytes = try codec.from_base64_exact(fragment, codec.base64_url_safe)
  ledger.parse(try bytes.utf8())
}
