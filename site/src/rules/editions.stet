// The rules as they've stood over time. A game keeps the edition that it was begun under, so that
// its saved moves go on leading to the same town.
import ./clerk { Powers }

// These names are in saved games and links. A page refuses one that it doesn't know, where it would
// skip a new field, and then replay the game and save it by the wrong rules.
pub table Edition | powers: Powers {
  handovers_only  | :handovers_only
  full            | :full
}

pub const latest = Edition.full
