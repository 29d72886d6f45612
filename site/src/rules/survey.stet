// The search for a boundary worth moving. It only makes proposals, which the clerk then checks.
//
// A ward grows by reaching along a corridor of empty land to the house that it wants, which is why
// the wards wriggle.
import ./balance { Census, hand_over, is_handed_over, population }
import ./borders { are_settled, is_worth_moving }
import ./island { Plot, neighbors, plot_count, plots }
import ./wards { Owners, Ward, WardMap, is_whole, joined_to_halls }

part lemmas/survey

// `gain` is half of what the imbalance would fall by.
pub data Proposal { from: Ward, to: Ward, land: List<Plot>, gain: Int = 0 }

// Whether a proposal would bring its two wards closer to equal, and leave every ward whole.
pub spec fn is_good(proposal: Proposal, owners: Owners, census: Census) -> Bool {
  opaque
  any after: Owners {
    is_handed_over(owners, after, proposal.land, proposal.from, proposal.to)
      and is_whole(after)
      and balance.narrows_the_gap(owners, after, census, proposal.from, proposal.to)
  }
}

// Those that improve the balance most come first, and among equals, those that move the least land.
pub fn proposals(map: WardMap, census: Census) -> List<Proposal> {
  // If a house on a border is worth moving, there's a proposal that the clerk will accept.
  claim are_settled(map, census) or any proposal in result { is_good(proposal, map.owners, census) }

  populations = Ward.all.map(ward => population(map.owners, census, ward))
  var useful = List<Proposal>()
  for from_at, from in Ward.all {
    for to_at, to in Ward.all {
      invariant covers_pairs_before(useful, map, census, from_at, to_at)

      useful.append(
        proposals_between(map, census, from, to, populations[Int(from)], populations[Int(to)])
      )
    }
  }

  useful.sort_by(proposal => (-proposal.gain, proposal.land.size))
  useful
}

fn proposals_between(
  map: WardMap,
  census: Census,
  from: Ward,
  to: Ward,
  crowded: Int,
  sparse: Int,
) -> List<Proposal> {
  proved require crowded == population(map.owners, census, from)
  proved require sparse == population(map.owners, census, to)
  claim has_good(result, map, census) or every house: Plot {
    not (map.owners[house] == from and is_worth_moving(map, census, house, to))
  }

  gap = crowded - sparse
  if gap < 2 { return [] }
  var useful = List<Proposal>()
  ways = corridors(map.owners, census, from, to)
  for at, corridor in ways {
    invariant has_good(useful, map, census)
      or every tried in ways[..at] { not is_easy(tried, map, census, from, to) }

    land = with_land_cut_off(map.owners, corridor, from, to)
    after = hand_over(map.owners, land, from, to)
    people = crowded - population(after, census, from)
    proposal = Proposal { from, to, land, gain: people * (gap - people) }
    prove if is_easy(corridor, map, census, from, to) {
      0 < people < gap and is_good(proposal, map.owners, census)
    } by {
      cut = hand_over(map.owners, corridor, from, to)
      borders.the_least_handover_will_do(map, cut, after, census, corridor[0], to)
    }

    if 0 < people < gap { useful.push(proposal) }
  }

  useful
}

// Each map that comes of one ward reaching for a house in another, whether or not that helps.
pub fn upsets(map: WardMap, census: Census) -> List<WardMap> {
  var found = List<WardMap>()
  for from in Ward.all {
    for to in Ward.all {
      if to == from { continue }
      for corridor in corridors(map.owners, census, from, to) {
        land = with_land_cut_off(map.owners, corridor, from, to)
        upset = WardMap.checked(hand_over(map.owners, land, from, to))
        found.push(upset else panic("a corridor has left a ward in pieces"))
      }
    }
  }

  found
}

// A shortest way from `to` to each house in `from` that it can reach without crossing another house
// or the hall. Each ends with its house.
fn corridors(owners: Owners, census: Census, from: Ward, to: Ward) -> List<List<Plot>> {
  claim every house: Plot {
    if owners[house] == from
        and house != from.hall
        and census[house] > 0
        and borders.touches(owners, house, to) {
      has_alone(result, house)
    }
  }

  var found = List<List<Plot>>(), is_seen = [false; plot_count]
  starts = plots.filter(plot => owners[plot] == to)
  var reached = starts.map(plot => (plot, List<Plot>()))
  prove every plot: Plot { owners[plot] != to or starts.has(plot) } by {
    island.each_plot_is_listed_once()
  }

  // No plot is reached more than once. The ward's own come first, so a house that touches it is
  // found with no corridor.
  for done in 0..plot_count {
    (tip, corridor) = copy reached.get(done) else break
    for side, next in neighbors(tip) {
      invariant done >= starts.size or has_seen_alone(found, is_seen, census)
      invariant done >= starts.size
        or has_each_alone(found, neighbors(tip)[..side], owners, census, from)
      invariant every at in 0..min(done, starts.size) {
        has_each_alone(found, neighbors(starts[at]), owners, census, from)
      }

      if owners[next] != from or next == from.hall or is_seen[next] { continue }
      is_seen[next] = true
      longer = corridor + [next]
      if census[next] > 0 { found.push(longer) } else { reached.push((next, longer)) }
    }
  }

  proof the_border_is_covered(found, starts, owners, census, from, to)
  found
}

// A corridor may cut part of a ward off from its hall, and that part has to go with it.
fn with_land_cut_off(owners: Owners, corridor: [Plot], from: Ward, to: Ward) -> List<Plot> {
  claim every plot: Plot {
    result.has(plot)
      == (corridor.has(plot)
        or not wards.is_joined_to_hall(hand_over(owners, corridor, from, to), plot))
  }

  proof island.each_plot_is_listed_once()
  is_joined = joined_to_halls(hand_over(owners, corridor, from, to))
  corridor + plots.filter(plot => not is_joined[plot])
}
