// The player's commission, and how each of its goals stands.
import ../rules/commissions { Goal }
import ../rules/comparison { Comparison }
import ../rules/wishes { Tally }
import ../session

live commission = session.record.commission
live pleased = session.current.town.pleased_households()
live won = session.current.buildings_won()

pub view CommissionPanel() {
  <section class="panel commission">
    <div>
      <h2>{@commission.title}</h2>
      <p class="note">{@commission.request}</p>
    </div>
    <Goals/>
    <p class="note">"It pleases them to have their wish next door."</p>
  </section>
}

pub view Goals() {
  <ul class="goals">
    for at, goal in @commission.goals() key at {
      standing = goal.standing(session.current, session.outcome)
      <li class.met={standing == :met} class.on-course={standing == :on_course}>
        <Rosette label={standing.label}/>
        <span class="aim">{describe(goal)}</span>
        // The rosette's label has already told a screen reader.
        if standing == :on_course {
          <span class="course" aria-hidden="true">{standing.label}</span>
        }
        <span class="note">{progress(goal, session.outcome, @won, @pleased)}</span>
      </li>
    }
  </ul>
}

fn describe(goal: Goal) -> Text {
  match goal {
    :most_built(wish) => "Put {wish.plural} in the lead"
    :at_least(count, wish) => "Win {count} {wish.plural}"
    :differ_by_at_most(0) => "Match the two towns"
    :differ_by_at_most(count) => "Get within {count.with_noun("building", "buildings")}"
    :pleased(households) => "Please {households} households"
  }
}

fn progress(goal: Goal, outcome: Comparison, buildings: Tally, households_pleased: Int) -> Text {
  match goal {
    :most_built(wish) if buildings.lead(wish) > 0 => "{buildings.lead(wish)} ahead"
    :most_built(wish) if buildings.lead(wish) < 0 => "{-buildings.lead(wish)} behind"
    :most_built(_) => "level"
    :at_least(count, wish) => "{buildings.get(wish)} of {count}"
    :differ_by_at_most(_) => "{outcome.difference()} off"
    :pleased(households) => "{households_pleased} of {households}"
  }
}

view Rosette(label: Str) {
  <svg class="rosette" viewBox="-14 -13 28 34" role="img" aria-label={label}>
    <path d="M-7 4L-11 19L-5 17L-2 21L0 8L2 21L5 17L11 19L7 4Z"/>
    <circle class="frill" r="8.5"/>
    <circle class="button-top" r="5.5"/>
  </svg>
}
