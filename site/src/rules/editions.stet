// The rules as they've stood over time. A game keeps the edition that it was begun under, so that
// its saved moves go on leading to the same town.
import json { Json }
import ./clerk { Powers }

pub type TieRule = cheapest_building | nearest_household

// The oldest is first. The saved names are in games, their seals and links, so they can't change. A
// page refuses one that it doesn't know, where it would skip a new field, and then replay the game
// and save it by the wrong rules.
pub table Edition | powers: Powers  | ties: TieRule      | saved_name: Str {
  handovers_only  | :handovers_only | :cheapest_building | "handovers_only"
  cheapest_ties   | :may_redraw     | :cheapest_building | "full"
  hall_ties       | :may_redraw     | :nearest_household | "hall_ties"
}

pub Edition is Json { cheapest_ties as "full" }

pub const latest = Edition.hall_ties

expect Edition.all.all(edition => json.encode(edition) == json.quote(edition.saved_name))
expect json.try_decode<Edition>(`"cheapest_ties"`) is none
