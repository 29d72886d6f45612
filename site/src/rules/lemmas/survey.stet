// The terms in which the survey's loops say how far they've got.
part of survey

spec fn has_good(offered: [Proposal], map: WardMap, census: Census) -> Bool {
  any proposal in offered { is_good(proposal, map.owners, census) }
}

// There's a good proposal, unless the pairs of wards before this one have no house worth moving.
spec fn covers_pairs_before(
  offered: [Proposal],
  map: WardMap,
  census: Census,
  from_at: Int,
  to_at: Int,
) -> Bool {
  has_good(offered, map, census) or every house: Plot {
    every to: Ward {
      not ((Int(map.owners[house]), Int(to)) < (from_at, to_at)
        and is_worth_moving(map, census, house, to))
    }
  }
}

// Whether a corridor is only a house on the border, and one that's worth moving.
spec fn is_easy(corridor: [Plot], map: WardMap, census: Census, from: Ward, to: Ward) -> Bool {
  corridor.size == 1
    and map.owners[corridor[0]] == from
    and is_worth_moving(map, census, corridor[0], to)
}

// Whether one of these corridors is just this house.
spec fn has_alone(ways: [List<Plot>], house: Plot) -> Bool {
  any way in ways { way.size == 1 and way[0] == house }
}

spec fn has_seen_alone(ways: [List<Plot>], is_seen: [Bool; plot_count], census: Census) -> Bool {
  every house: Plot {
    if is_seen[house] and census[house] > 0 { has_alone(ways, house) }
  }
}

spec fn has_each_alone(
  ways: [List<Plot>],
  land: [Plot],
  owners: Owners,
  census: Census,
  from: Ward,
) -> Bool {
  every house in land {
    if owners[house] == from and house != from.hall and census[house] > 0 { has_alone(ways, house) }
  }
}

proof fn the_border_is_covered(
  ways: [List<Plot>],
  starts: [Plot],
  owners: Owners,
  census: Census,
  from: Ward,
  to: Ward,
) {
  require every plot: Plot { owners[plot] != to or starts.has(plot) }
  require every at in 0..starts.size {
    has_each_alone(ways, neighbors(starts[at]), owners, census, from)
  }

  claim every house: Plot {
    if owners[house] == from
        and house != from.hall
        and census[house] > 0
        and borders.touches(owners, house, to) {
      has_alone(ways, house)
    }
  }

  prove every plot: Plot {
    if owners[plot] == to { has_each_alone(ways, neighbors(plot), owners, census, from) }
  }
}
