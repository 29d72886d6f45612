// One game in the archive, with what the list of towns needs to know of it.
import crc
import format
import json { Json }
import ./game
import ./ledger { Ledger }

pub type Entry {
  pub readonly ledger: Ledger,
  // It's higher for a game that was changed later. It counts changes, since a clock can go back.
  pub readonly changed: Int,
  // It's none until the town is finished.
  pub readonly rosettes: Int?,
}

// What the browser holds. The ledger's fields are at the top, as they were when only one game was
// kept, so that game is read like any other.
data Filed {
  ledger: format.Flat<Ledger>,
  changed: Int = 0,
  rosettes: Int? = none,
  seal: u32? = none,
}

Filed is Json { is_saved = true }

pub fn Entry.new(take ledger: Ledger, changed: Int) -> Entry {
  rosettes = rosettes_won(ledger)
  Entry { ledger, changed, rosettes }
}

fn rosettes_won(ledger: Ledger) -> Int? {
  // This only spares each move a replay, since a shorter game can't be over.
  if ledger.moves.size < game.move_count { return none }
  ledger.commission.rosettes(try ledger.replay())
}

pub fn Entry.text(self) -> Text {
  json.encode(Filed {
    ledger: format.Flat(@ledger),
    changed: @changed,
    rosettes: @rosettes,
    seal: @seal(),
  })
}

// Returns none unless the text is a game. Replaying hundreds would take seconds, so one that's just
// as it was written is taken on trust until it's opened.
pub fn parse(text: Str) -> Entry? {
  filed = try json.try_decode<Filed>(text)
  found = Entry { ledger: filed.ledger.value, changed: filed.changed, rosettes: filed.rosettes }
  if filed.seal == found.seal() { return found }
  if found.ledger.replay() is none { none } else { Entry(found.ledger, 0) }
}

fn Entry.seal(self) -> u32 {
  Ledger { number, commission, moves, edition } = @ledger
  heading = "{number} {commission.name} {edition.saved_name} {@changed} {@rosettes else -1}"
  crc.crc32(crc.crc32(0, heading), moves.map(plot => u8(plot)))
}
