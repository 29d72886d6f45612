// The clerk, who moves boundaries to even out the wards. He works from a census of heads, and this
// module imports nothing that knows what anyone wishes for.
import ./balance { Census, imbalance, is_no_more_extreme, population }
import ./island { Plot, plots }
import ./survey
import ./wards { Ward, WardMap }

// One change of boundary. `crowded` and `sparse` are the two wards' populations before it.
pub data Amendment {
  from: Ward,
  to: Ward,
  land: List<Plot>,
  people: Int,
  crowded: Int,
  sparse: Int,
}

pub data Ruling { map: WardMap, amendments: List<Amendment> }

// Amends the map until the clerk can find nothing to improve.
pub fn tidy(before: WardMap, census: Census) -> Ruling {
  claim terminates
  claim if result.amendments.is_empty() {
    result.map == before
  } else {
    imbalance(result.map.owners, census) < imbalance(before.owners, census)
  }

  claim is_no_more_extreme(before.owners, result.map.owners, census)

  var map = before, amendments = List<Amendment>()
  loop {
    decreases imbalance(map.owners, census)

    proposal = survey.best_proposal(map.owners, census) else break
    amendments.push(amend(edit map, census, proposal) else break)
  }

  Ruling { map, amendments }
}

// Carries out a proposal if it brings the two wards closer to equal and leaves every ward whole.
fn amend(edit map: WardMap, census: Census, proposal: survey.Proposal) -> Amendment? {
  claim if result is none {
    map == old map
  } else {
    imbalance(map.owners, census) < imbalance(old map.owners, census)
  }

  claim is_no_more_extreme(old map.owners, map.owners, census)

  survey.Proposal { from, to, land } = proposal
  owners = balance.hand_over(map.owners, land, from, to)
  crowded = population(map.owners, census, from)
  sparse = population(map.owners, census, to)
  people = crowded - population(owners, census, from)
  if not (0 < people < crowded - sparse) { return none }

  proof balance.evening_two_wards_helps(map.owners, owners, census, from, to)
  map = try WardMap.checked(owners)
  Amendment { from, to, land, people, crowded, sparse }
}
