// What the player has been asked to bring about. Each commission has three goals, worth a rosette
// each.
import ./comparison { Comparison }
import ./game { Game }
import ./wishes { Wish }

pub table Commission | title: Str          | request: Str {
  fountains          | "The Fountain Plot" | "About one in four wants fountains everywhere. See that they get them."
  markets            | "Market Forces"     | "The traders are a third of the town, and would like rather more of it."
  fairness           | "An Honest Town"    | "Give people just what they asked for, however the wards wriggle."
}

pub type Goal =
  | most_built(Wish)
  | at_least(Int, Wish)
  | differ_by_at_most(Int)
  | pleased(households: Int)

// A goal that's met wins its rosette only when the town is finished.
pub table Standing | label: Str {
  unmet            | "Not met"
  on_course        | "On course"
  met              | "Met"
}

// A player who only ever looks one move ahead gets the first rosette in most towns, and seldom all
// three.
pub fn Commission.goals(self) -> List<Goal> {
  match self {
    :fountains => [:most_built(:fountain), :at_least(11, :fountain), :pleased(28)]
    :markets => [:most_built(:market), :at_least(13, :market), :pleased(30)]
    :fairness => [:differ_by_at_most(1), :differ_by_at_most(0), :pleased(38)]
  }
}

// It's none until the town is finished.
pub fn Commission.rosettes(self, played: Game) -> Int? {
  if not played.is_over() { return none }
  outcome = comparison.compare(played)
  @goals().count(goal => goal.standing(played, outcome) == :met)
}

// `outcome` is the game's comparison of the two towns. A forecast doesn't count toward a goal.
pub fn Goal.standing(self, played: Game, outcome: Comparison) -> Standing {
  if outcome.is_forecast or not @is_met(outcome, played.town.pleased_households()) { return :unmet }
  if played.is_over() { :met } else { :on_course }
}

fn Goal.is_met(self, outcome: Comparison, pleased_households: Int) -> Bool {
  match self {
    :most_built(wish) => outcome.got.lead(wish) > 0
    :at_least(count, wish) => outcome.got.get(wish) >= count
    :differ_by_at_most(count) => outcome.difference() <= count
    :pleased(households) => pleased_households >= households
  }
}
