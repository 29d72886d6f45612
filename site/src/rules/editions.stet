// The rules as they've stood over time. A game keeps the edition that it was begun under, so that
// its saved moves go on leading to the same town.
import ./clerk { Powers }

pub type TieRule = cheapest_building | nearest_household

// These names are in saved games and links. A page refuses one that it doesn't know, where it would
// skip a new field, and then replay the game and save it by the wrong rules.
pub table Edition | powers: Powers  | ties: TieRule {
  handovers_only  | :handovers_only | :cheapest_building
  full            | :full           | :cheapest_building
  hall_ties       | :full           | :nearest_household
}

pub const latest = Edition.hall_ties
