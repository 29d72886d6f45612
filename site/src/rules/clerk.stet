// The clerk, who moves boundaries to even out the wards. He works from a census of heads, and this
// module imports nothing that knows what anyone wishes for.
import ./balance { Census, imbalance, is_handover, is_no_more_extreme, population, populations }
import ./borders
import ./island { Plot, plots }
import ./survey
import ./wards { Owners, Ward, WardMap }

// Whether he may redraw several wards at once.
pub type Powers = handovers_only | may_redraw

// He doesn't redraw wards that are within one full house of each other.
const tolerated_gap = 5

pub type Amendment = handover(Handover) | redrawing(Redrawing)

// Land that one ward gives to another. `crowded` and `sparse` are their populations before it.
pub data Handover { from: Ward, to: Ward, land: List<Plot>, people: Int, crowded: Int, sparse: Int }

// Boundaries that move together, with each ward's population before and after.
pub data Redrawing { land: List<Plot>, before: List<Int>, after: List<Int> }

pub data Ruling { map: WardMap, amendments: List<Amendment> }

// Whether an amendment is an exact account of how two maps differ, and of a change for the better.
spec fn is_true_minute(
  amendment: Amendment,
  before: Owners,
  after: Owners,
  census: Census,
) -> Bool {
  match amendment {
    :handover(handover) => is_true_handover(handover, before, after, census)
    :redrawing(redrawing) => is_true_redrawing(redrawing, before, after, census)
  }
}

spec fn is_true_handover(
  handover: Handover,
  before: Owners,
  after: Owners,
  census: Census,
) -> Bool {
  Handover { from, to, land, people, crowded, sparse } = handover
  is_handover(before, after, from, to)
    and (every plot: Plot { land.has(plot) == (after[plot] != before[plot]) })
    and land.all_distinct(plot => plot)
    and people == land.sum(plot => Int(census[plot]))
    and population(before, census, from) == crowded
    and population(before, census, to) == sparse
    and population(after, census, from) == crowded - people
    and population(after, census, to) == sparse + people
    and ((crowded - people) - (sparse + people)).abs() < crowded - sparse
}

spec fn is_true_redrawing(
  redrawing: Redrawing,
  before: Owners,
  after: Owners,
  census: Census,
) -> Bool {
  (every plot: Plot { redrawing.land.has(plot) == (after[plot] != before[plot]) })
    and redrawing.land.all_distinct(plot => plot)
    and redrawing.before == Ward.all.map(ward => population(before, census, ward))
    and redrawing.after == Ward.all.map(ward => population(after, census, ward))
    and imbalance(after, census) < imbalance(before, census)
}

// Whether the amendments lead from one map to the other, each starting where the last one ended.
pub spec fn are_true_minutes(
  amendments: [Amendment],
  before: WardMap,
  after: WardMap,
  census: Census,
) -> Bool {
  last = amendments.last() else return after == before
  any between: WardMap {
    are_true_minutes(amendments[..amendments.size - 1], before, between, census)
      and is_true_minute(last, between.owners, after.owners, census)
  }
}

// Amends the map until the clerk can find nothing to improve.
pub fn tidy(before: WardMap, census: Census, powers: Powers = :may_redraw) -> Ruling {
  claim terminates
  claim if result.amendments.is_empty() {
    result.map == before
  } else {
    imbalance(result.map.owners, census) < imbalance(before.owners, census)
  }

  claim is_no_more_extreme(before.owners, result.map.owners, census)
  claim are_true_minutes(result.amendments, before, result.map, census)

  // He doesn't stop while a house on a border is worth moving.
  claim borders.are_settled(result.map, census)

  var map = before, amendments = List<Amendment>()
  loop {
    // The minutes so far lead to the map as it stands.
    invariant are_true_minutes(amendments, before, map, census)
    decreases imbalance(map.owners, census)

    if improve(edit map, census) is some(handover) {
      amendments.push(:handover(handover))
    } else {
      if powers == :handovers_only { break }
      amendments.push(:redrawing(redraw(edit map, census) else break))
    }
  }

  Ruling { map, amendments }
}

// A ward may be walled off, so that any way out takes too many people with it. So the clerk tries
// each way on a draft, and evens that out. Only a draft that ends up better than the map is
// adopted.
fn redraw(edit map: WardMap, census: Census) -> Redrawing? {
  claim match result {
    none => map == old map
    some(redrawing) => is_true_redrawing(redrawing, old map.owners, map.owners, census)
  }

  claim is_no_more_extreme(old map.owners, map.owners, census)

  before = populations(map.owners, census)
  if before.all(size => before.all(other => size - other <= tolerated_gap)) { return none }
  draft = try best_draft(map, census)
  if balance.improvement(map.owners, draft.owners, census) is none { return none }
  land = balance.changed_land(map.owners, draft.owners)
  map = draft
  Redrawing { land, before, after: populations(map.owners, census) }
}

// The one that improves the balance most, and among equals, moves the least land.
fn best_draft(map: WardMap, census: Census) -> WardMap? {
  drafts = survey.upsets(map, census).map(upset => evened_out(upset, census))
  drafts.min_by(draft => {
    gain = balance.improvement(map.owners, draft.owners, census) else 0
    (-gain, balance.changed_land(map.owners, draft.owners).size)
  })
}

fn evened_out(take draft: WardMap, census: Census) -> WardMap {
  loop {
    decreases imbalance(draft.owners, census)

    if improve(edit draft, census) is none { return draft }
  }
}

// Carries out the best proposal that passes the clerk's checks.
fn improve(edit map: WardMap, census: Census) -> Handover? {
  claim result is not none or borders.are_settled(map, census)

  offered = survey.proposals(map, census)
  for at, proposal in offered {
    invariant map == old map
    invariant every refused in offered[..at] { not survey.is_good(refused, map.owners, census) }

    if amend(edit map, census, proposal) is some(handover) { return handover }
  }

  none
}

// Carries out a proposal if it brings the two wards closer to equal and leaves every ward whole.
fn amend(edit map: WardMap, census: Census, proposal: survey.Proposal) -> Handover? {
  claim (result is not none) == survey.is_good(proposal, old map.owners, census)
  claim if result is none {
    map == old map
  } else {
    imbalance(map.owners, census) < imbalance(old map.owners, census)
  }

  claim is_no_more_extreme(old map.owners, map.owners, census)
  claim if result is some(handover) {
    is_true_handover(handover, old map.owners, map.owners, census)
  }

  survey.Proposal { from, to, .. } = proposal
  owners = balance.hand_over(map.owners, proposal.land, from, to)
  crowded = population(map.owners, census, from)
  sparse = population(map.owners, census, to)
  people = crowded - population(owners, census, from)
  if not (0 < people < crowded - sparse) { return none }

  proof balance.evening_two_wards_helps(map.owners, owners, census, from, to)
  proof balance.people_follow_land(map.owners, owners, census, from, to)
  proof balance.land_carries_its_people(map.owners, owners, census, from, to, plots)

  // He minutes the land that has changed hands, whatever the proposal asked for.
  land = balance.changed_land(map.owners, owners)
  map = try WardMap.checked(owners)
  Handover { from, to, land, people, crowded, sparse }
}
