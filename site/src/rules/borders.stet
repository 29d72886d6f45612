// The improvements that the clerk is proved never to miss: those that move a house on a border.
import ./balance { Census, is_handover, narrows_the_gap, population }
import ./island { Plot, neighbors, plots }
import ./wards {
  Owners, Ward, WardMap, is_joined_to_hall, is_walk_from_hall, is_whole, joins_its_neighbor,
}

part lemmas/borders

// No house could go to a ward that it touches, by itself or with any other land, and leave the two
// wards closer to equal.
pub spec fn are_settled(map: WardMap, census: Census) -> Bool {
  every house: Plot {
    every to: Ward { not is_worth_moving(map, census, house, to) }
  }
}

pub spec fn is_worth_moving(map: WardMap, census: Census, house: Plot, to: Ward) -> Bool {
  census[house] > 0
    and touches(map.owners, house, to)
    and any better: WardMap { is_better_with(map.owners, better.owners, census, house, to) }
}

pub spec fn touches(owners: Owners, plot: Plot, ward: Ward) -> Bool {
  any next: Plot { owners[next] == ward and neighbors(next).has(plot) }
}

// Whether land that includes this house has gone to `to`, and narrowed the gap.
spec fn is_better_with(
  before: Owners,
  after: Owners,
  census: Census,
  house: Plot,
  to: Ward,
) -> Bool {
  after[house] == to
    and is_handover(before, after, before[house], to)
    and narrows_the_gap(before, after, census, before[house], to)
}

// In `cut`, only the house has gone to `to`. In `after`, so has the land that this cut off.
pub spec fn is_least_handover(
  before: Owners,
  cut: Owners,
  after: Owners,
  house: Plot,
  to: Ward,
) -> Bool {
  every plot: Plot {
    is_moved = before[plot] == before[house] and (plot == house or not is_joined_to_hall(cut, plot))
    cut[plot] == (if plot == house { to } else { before[plot] })
      and after[plot] == (if is_moved { to } else { before[plot] })
  }
}

// If any handover of a house would help, so would the least one. So that's the only one to try.
pub proof fn the_least_handover_will_do(
  map: WardMap,
  cut: Owners,
  after: Owners,
  census: Census,
  house: Plot,
  to: Ward,
) {
  require is_worth_moving(map, census, house, to)
  require is_least_handover(map.owners, cut, after, house, to)
  claim is_whole(after)
  claim narrows_the_gap(map.owners, after, census, map.owners[house], to)

  from = map.owners[house]
  wards.halls_are_joined(cut)

  // The other wards lose no land, so their old walks remain.
  prove every plot: Plot {
    if map.owners[plot] != from { is_joined_to_hall(after, plot) }
  } by {
    stays_joined(map.owners, after, plot)
  }

  // The house is joined through the plot that it touches.
  prove every next: Plot {
    if map.owners[next] == to and neighbors(next).has(house) { is_joined_to_hall(after, house) }
  } by {
    joins_its_neighbor(after, next, house)
  }

  prove every plot: Plot {
    if map.owners[plot] == from { is_joined_to_hall(after, plot) }
  } by {
    prove every walk: wards.Walk {
      if is_walk_from_hall(map.owners, plot, walk.steps) { is_joined_to_hall(after, plot) }
    } by {
      cut_off_land_follows(map.owners, cut, after, house, to, plot, walk.steps)
    }
  }

  // It moves somebody, and nobody that a larger handover would leave behind.
  island.each_plot_is_listed_once()
  less_land_has_fewer_people(after, map.owners, census, from, plots)
  prove plots.has(house) and after[house] != from
  prove every better: WardMap {
    if is_better_with(map.owners, better.owners, census, house, to) {
      population(better.owners, census, from) <= population(after, census, from)
    }
  } by {
    prove every plot: Plot {
      if better.owners[plot] == from { after[plot] == from }
    } by {
      stays_joined(better.owners, cut, plot)
    }

    less_land_has_fewer_people(better.owners, after, census, from, plots)
  }
}
