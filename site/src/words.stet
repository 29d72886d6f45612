// How the page describes things in the town.
import ./rules/comparison { Comparison }
import ./rules/game { Refusal }
import ./rules/island { Plot }
import ./rules/town { Household, Tile, Town }
import ./rules/wishes { Tally, Wish }

pub fn people(count: Int) -> Text { count.with_noun("person", "people") }

pub fn family(household: Household) -> Text { "{household.surname}s" }

pub fn tile(described: Tile) -> Text {
  match described {
    :house(household) =>
      "The {family(household)}, {people(household.size)} for {household.wish.plural}"
    :building(wish) => "A {wish.name}"
  }
}

pub fn lot(place: Town, plot: Plot) -> Text {
  contents: Text = match place.lots[plot] {
    :vacant => "Vacant plot {plot + 1}"
    :hall => "The polling hall"
    :built(built) if place.is_pleased(plot) => "{tile(built)} and a lodger"
    :built(built) => tile(built)
  }

  "{contents}, in {place.ward_of(plot).title}"
}

// The label of a house that has the say. In a preview, it may be unbuilt or in another ward.
pub fn tie_settler(today: Town, shown: Town, plot: Plot) -> Text {
  household = shown.household_at(plot) else panic("only a household settles a tie")
  ward = shown.ward_of(plot)
  if today.lots[plot] is :vacant or today.ward_of(plot) != ward {
    "{lot(today, plot)}. In the preview, the {family(household)}’ house is in {ward.title}, and settles the tie"
  } else {
    "{lot(today, plot)}, settles the tie"
  }
}

pub fn refusal(reason: Refusal) -> Text {
  match reason {
    :taken => "That plot is taken. Choose a vacant one."
    :outside(ward) => "{ward.title} voted for this building, so it goes in {ward.title}."
    :game_over => "The town is finished."
  }
}

// Such as "3 parks, 1 market and 1 fountain". Only the counts above zero are mentioned.
pub fn buildings(counts: Tally) -> Text {
  present = Wish.all.filter(wish => counts.get(wish) > 0)
  var parts = present.map(wish => counts.get(wish).with_noun(wish.name, wish.plural))
  last = parts.pop() else return "nothing"
  if parts.is_empty() { last } else { "{parts.join(", ")} and {last}" }
}

pub fn verdict(outcome: Comparison) -> Text {
  if outcome.difference() == 0 { return "The two towns have the same buildings." }
  extra = Tally.by(wish => outcome.surplus(wish))
  missing = Tally.by(wish => -outcome.surplus(wish))
  "That’s {buildings(extra)} in place of {buildings(missing)}."
}
