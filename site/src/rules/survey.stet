// The search for a boundary worth moving. It only makes proposals, which the clerk then checks.
//
// A ward grows by reaching along a corridor of empty land to the house that it wants, which is why
// the wards wriggle.
import ./balance { Census, hand_over, population }
import ./island { Plot, neighbors, plot_count, plots }
import ./wards { Owners, Ward, joined_to_halls }

pub data Proposal { from: Ward, to: Ward, land: List<Plot> }

// The proposal that improves the balance most, or among equals, the one that moves the least land.
pub fn best_proposal(owners: Owners, census: Census) -> Proposal? {
  populations = Ward.all.map(ward => population(owners, census, ward))
  var useful = List<(Int, Proposal)>()
  for from in Ward.all {
    for to in Ward.all {
      gap = populations[Int(from)] - populations[Int(to)]
      if gap < 2 { continue }
      for corridor in corridors(owners, census, from, to) {
        land = with_land_cut_off(owners, corridor, from, to)
        people = land.sum(plot => Int(census[plot]))

        // This is half of what the imbalance would fall by.
        gain = people * (gap - people)
        if gain > 0 { useful.push((gain, Proposal { from, to, land })) }
      }
    }
  }

  (_, best) = try useful.min_by(((gain, proposal)) => (-gain, proposal.land.size))
  best
}

// A shortest way from `to` to each house in `from` that it can reach without crossing another house
// or the hall. Each ends with its house.
fn corridors(owners: Owners, census: Census, from: Ward, to: Ward) -> List<List<Plot>> {
  var found = List<List<Plot>>(), is_seen = [false; plot_count]
  var pending = Deque<(Plot, List<Plot>)>()
  for plot in plots {
    if owners[plot] == to { pending.push_back((plot, [])) }
  }

  // No plot is pending more than once.
  for _ in 0..plot_count {
    (tip, corridor) = pending.pop_front() else break
    for next in neighbors(tip) {
      if owners[next] != from or next == from.hall or is_seen[next] { continue }
      is_seen[next] = true
      longer = corridor + [next]
      if census[next] > 0 { found.push(longer) } else { pending.push_back((next, longer)) }
    }
  }

  found
}

// A corridor may cut part of a ward off from its hall, and that part has to go with it.
fn with_land_cut_off(owners: Owners, corridor: [Plot], from: Ward, to: Ward) -> List<Plot> {
  is_joined = joined_to_halls(hand_over(owners, corridor, from, to))
  corridor + plots.filter(plot => not is_joined[plot])
}
