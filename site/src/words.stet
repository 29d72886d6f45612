// How the page describes things in the town.
import ./rules/game { Refusal }
import ./rules/island { Plot }
import ./rules/town { Household, Tile, Town }

pub fn people(count: Int) -> Text { count.with_noun("person", "people") }

pub fn family(household: Household) -> Text { "{household.surname}s" }

pub fn tile(described: Tile) -> Text {
  match described {
    :house(household) =>
      "The {family(household)}, {people(household.size)} for {household.wish.plural}"
    :building(wish) => "A {wish.name}"
  }
}

pub fn lot(place: Town, plot: Plot) -> Text {
  contents: Text = match place.lots[plot] {
    :vacant => "Vacant plot {plot + 1}"
    :hall => "The polling hall"
    :built(built) if place.is_content(plot) => "{tile(built)} and a lodger"
    :built(built) => tile(built)
  }

  "{contents}, in {place.ward_of(plot).title}"
}

pub fn refusal(reason: Refusal) -> Text {
  match reason {
    :taken => "That plot is taken. Choose a vacant one."
    :outside(ward) => "{ward.title} voted for this building, so it goes in {ward.title}."
    :game_over => "The town is finished."
  }
}
