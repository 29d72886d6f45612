// What the player has been asked to bring about. Each commission has three goals, worth a rosette
// each.
import ./comparison { Comparison }
import ./wishes { Wish }

pub table Commission | title: Str          | request: Str {
  fountains          | "The Fountain Plot" | "About one in four wants fountains everywhere. See that they get them."
  markets            | "Market Forces"     | "The traders are a third of the town, and would like rather more of it."
  fairness           | "An Honest Town"    | "Give people just what they asked for, however the wards wriggle."
}

pub type Goal =
  | most_built(Wish)
  | at_least(Int, Wish)
  | differ_by_at_most(Int)
  | pleased(households: Int)

// A player who only ever looks one move ahead gets the first rosette in most towns, and seldom all
// three.
pub fn Commission.goals(self) -> List<Goal> {
  match self {
    :fountains => [:most_built(:fountain), :at_least(11, :fountain), :pleased(28)]
    :markets => [:most_built(:market), :at_least(13, :market), :pleased(30)]
    :fairness => [:differ_by_at_most(1), :differ_by_at_most(0), :pleased(38)]
  }
}

pub fn Goal.is_met(self, outcome: Comparison, pleased_households: Int) -> Bool {
  match self {
    :most_built(wish) => outcome.got.lead(wish) > 0
    :at_least(count, wish) => outcome.got.get(wish) >= count
    :differ_by_at_most(count) => outcome.difference() <= count
    :pleased(households) => pleased_households >= households
  }
}
