// The clerk, who moves boundaries to even out the wards. He works from a census of heads, and this
// module imports nothing that knows what anyone wishes for.
import ./balance { Census, imbalance, is_handover, is_no_more_extreme, population }
import ./borders
import ./island { Plot, plots }
import ./survey
import ./wards { Owners, Ward, WardMap }

// One change of boundary. `crowded` and `sparse` are the two wards' populations before it.
pub data Amendment {
  from: Ward,
  to: Ward,
  land: List<Plot>,
  people: Int,
  crowded: Int,
  sparse: Int,
}

pub data Ruling { map: WardMap, amendments: List<Amendment> }

// Whether an amendment is an exact account of how two maps differ, and leaves its two wards closer
// to equal.
spec fn is_true_minute(
  amendment: Amendment,
  before: Owners,
  after: Owners,
  census: Census,
) -> Bool {
  Amendment { from, to, land, people, crowded, sparse } = amendment
  is_handover(before, after, from, to)
    and (every plot: Plot { land.has(plot) == (after[plot] != before[plot]) })
    and land.all_distinct(plot => plot)
    and people == land.sum(plot => Int(census[plot]))
    and population(before, census, from) == crowded
    and population(before, census, to) == sparse
    and population(after, census, from) == crowded - people
    and population(after, census, to) == sparse + people
    and ((crowded - people) - (sparse + people)).abs() < crowded - sparse
}

// Whether the amendments lead from one map to the other, each starting where the last one ended.
pub spec fn are_true_minutes(
  amendments: [Amendment],
  before: WardMap,
  after: WardMap,
  census: Census,
) -> Bool {
  last = amendments.last() else return after == before
  any between: WardMap {
    are_true_minutes(amendments[..amendments.size - 1], before, between, census)
      and is_true_minute(last, between.owners, after.owners, census)
  }
}

// Amends the map until the clerk can find nothing to improve.
pub fn tidy(before: WardMap, census: Census) -> Ruling {
  claim terminates
  claim if result.amendments.is_empty() {
    result.map == before
  } else {
    imbalance(result.map.owners, census) < imbalance(before.owners, census)
  }

  claim is_no_more_extreme(before.owners, result.map.owners, census)
  claim are_true_minutes(result.amendments, before, result.map, census)

  // He doesn't stop while a house on a border is worth moving.
  claim borders.are_settled(result.map, census)

  var map = before, amendments = List<Amendment>()
  loop {
    // The minutes so far lead to the map as it stands.
    invariant are_true_minutes(amendments, before, map, census)
    decreases imbalance(map.owners, census)

    amendments.push(improve(edit map, census) else break)
  }

  Ruling { map, amendments }
}

// Carries out the best proposal that passes the clerk's checks.
fn improve(edit map: WardMap, census: Census) -> Amendment? {
  claim result is not none or borders.are_settled(map, census)

  offered = survey.proposals(map, census)
  for at, proposal in offered {
    invariant map == old map
    invariant every refused in offered[..at] { not survey.is_good(refused, map.owners, census) }

    if amend(edit map, census, proposal) is some(amendment) { return amendment }
  }

  none
}

// Carries out a proposal if it brings the two wards closer to equal and leaves every ward whole.
fn amend(edit map: WardMap, census: Census, proposal: survey.Proposal) -> Amendment? {
  claim (result is not none) == survey.is_good(proposal, old map.owners, census)
  claim if result is none {
    map == old map
  } else {
    imbalance(map.owners, census) < imbalance(old map.owners, census)
  }

  claim is_no_more_extreme(old map.owners, map.owners, census)
  claim if result is some(amendment) {
    is_true_minute(amendment, old map.owners, map.owners, census)
  }

  survey.Proposal { from, to, .. } = proposal
  owners = balance.hand_over(map.owners, proposal.land, from, to)
  crowded = population(map.owners, census, from)
  sparse = population(map.owners, census, to)
  people = crowded - population(owners, census, from)
  if not (0 < people < crowded - sparse) { return none }

  proof balance.evening_two_wards_helps(map.owners, owners, census, from, to)
  proof balance.people_follow_land(map.owners, owners, census, from, to)
  proof balance.land_carries_its_people(map.owners, owners, census, from, to, plots)

  // He minutes the land that has changed hands, whatever the proposal asked for.
  land = balance.changed_land(map.owners, owners)
  map = try WardMap.checked(owners)
  Amendment { from, to, land, people, crowded, sparse }
}
