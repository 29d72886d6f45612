// What becomes of walks and populations when land changes hands.
part of borders

// Land that a house cuts off is joined to its new ward through that house.
proof fn cut_off_land_follows(
  before: Owners,
  cut: Owners,
  after: Owners,
  house: Plot,
  to: Ward,
  end: Plot,
  steps: Int,
) {
  require is_least_handover(before, cut, after, house, to) and is_joined_to_hall(after, house)
  require before[end] == before[house]
    and before[house] != to
    and is_walk_from_hall(before, end, steps)
  claim is_joined_to_hall(after, end)
  decreases max(steps, 0)

  if end == house { return }
  if is_joined_to_hall(cut, end) {
    stays_joined(cut, after, end)
  } else if steps > 0 {
    prove every previous: Plot {
      if neighbors(previous).has(end)
          and before[previous] == before[end]
          and is_walk_from_hall(before, previous, steps - 1) {
        is_joined_to_hall(after, end)
      }
    } by {
      cut_off_land_follows(before, cut, after, house, to, previous, steps - 1)
      joins_its_neighbor(cut, previous, end)
    }
  }
}

// A plot stays joined to its hall if its ward loses no land that was.
proof fn stays_joined(before: Owners, after: Owners, end: Plot) {
  require is_joined_to_hall(before, end) and keeps_joined_land(before, after, before[end])
  claim is_joined_to_hall(after, end)

  prove every walk: wards.Walk {
    if walk.steps >= 0 and is_walk_from_hall(before, end, walk.steps) {
      is_walk_from_hall(after, end, walk.steps)
    }
  } by {
    the_walk_remains(before, after, end, walk.steps)
  }
}

spec fn keeps_joined_land(before: Owners, after: Owners, ward: Ward) -> Bool {
  every plot: Plot {
    if before[plot] == ward and is_joined_to_hall(before, plot) { after[plot] == ward }
  }
}

proof fn the_walk_remains(before: Owners, after: Owners, end: Plot, steps: Int) {
  require steps >= 0
    and is_walk_from_hall(before, end, steps)
    and keeps_joined_land(before, after, before[end])
  claim is_walk_from_hall(after, end, steps) and after[end] == before[end]
  decreases steps

  if steps > 0 {
    prove every previous: Plot {
      if before[previous] == before[end] and is_walk_from_hall(before, previous, steps - 1) {
        is_walk_from_hall(after, previous, steps - 1) and after[previous] == before[end]
      }
    } by {
      the_walk_remains(before, after, previous, steps - 1)
    }
  }
}

proof fn less_land_has_fewer_people(
  less: Owners,
  more: Owners,
  census: Census,
  ward: Ward,
  land: [Plot],
) {
  require every plot: Plot {
    if less[plot] == ward { more[plot] == ward }
  }

  spec fewer = land.sum(plot => if more[plot] == ward { Int(census[plot]) } else { 0 })
    - land.sum(plot => if less[plot] == ward { Int(census[plot]) } else { 0 })
  claim fewer >= 0
  claim every lost in land {
    if more[lost] == ward and less[lost] != ward { fewer >= census[lost] }
  }

  if land.size > 0 {
    less_land_has_fewer_people(less, more, census, ward, land[1..])
  }
}
