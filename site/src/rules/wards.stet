// The five wards, and the map that divides the island among them.
import ./island { Plot, neighbors, plot_count }

// Each ward votes at its own hall, on the coast.
pub table Ward | title: Str  | hall: Plot {
  adder        | "Adder"     | 2
  bootlace     | "Bootlace"  | 29
  conger       | "Conger"    | 84
  dachshund    | "Dachshund" | 85
  earthworm    | "Earthworm" | 30
}

// The ward of each plot. There's no way to write a plot that has two wards, or none.
pub type Owners = [Ward; plot_count]

// Whether someone could walk to this plot from its ward's hall in so many steps, going from
// neighbor to neighbor and never leaving the ward.
pub spec fn is_walk_from_hall(owners: Owners, plot: Plot, steps: Int) -> Bool {
  decreases max(steps, 0)

  if steps <= 0 { return plot == owners[plot].hall }
  any previous: Plot {
    neighbors(previous).has(plot)
      and owners[previous] == owners[plot]
      and is_walk_from_hall(owners, previous, steps - 1)
  }
}

pub spec fn is_joined_to_hall(owners: Owners, plot: Plot) -> Bool {
  any steps: Int { steps >= 0 and is_walk_from_hall(owners, plot, steps) }
}

// Whether every ward has its hall, and is in one piece.
pub spec fn is_whole(owners: Owners) -> Bool {
  (every ward: Ward { owners[ward.hall] == ward })
    and every plot: Plot { is_joined_to_hall(owners, plot) }
}

pub type WardMap { pub readonly owners: Owners }
  // No ward ever vanishes, since it keeps its hall.
  claim every ward: Ward { @owners[ward.hall] == ward }
  // Every ward is in one piece.
  claim every plot: Plot { is_joined_to_hall(@owners, plot) }

// The map that a town starts with, where each plot goes with the nearest hall. Between two halls,
// it goes to the ward that has less land so far.
pub fn WardMap.new() -> WardMap {
  var owners = [Ward.adder; plot_count], areas = Ward.all.map(_ => 0)
  for plot in island.plots {
    nearest = Ward.all.min_by(ward => (island.distance(plot, ward.hall), areas[Int(ward)]))
    owners[plot] = nearest else panic("there are no wards")
    areas[Int(owners[plot])] += 1
  }

  WardMap.checked(owners) else panic("the first wards aren't connected")
}

// Returns none if a ward would lose its hall, or be in pieces.
pub fn WardMap.checked(owners: Owners) -> WardMap? {
  claim if result is some(map) { map.owners == owners }
  claim (result is not none) == is_whole(owners)

  if Ward.all.any(ward => owners[ward.hall] != ward) { return none }
  if joined_to_halls(owners).has(false) { return none }
  WardMap { owners }
}

// Spreads out from each hall through its ward, and marks the plots that it gets to.
pub fn joined_to_halls(owners: Owners) -> [Bool; plot_count] {
  claim every plot: Plot { result[plot] == is_joined_to_hall(owners, plot) }
  claim every plot: Plot {
    if result[plot] { has_spread_from(owners, result, plot) }
  }

  var is_joined = [false; plot_count]
  var pending = List<(Plot, Int)>()
  for at, ward in Ward.all {
    invariant every plot: Plot {
      is_joined[plot] == (plot == owners[plot].hall and Int(owners[plot]) < at)
    }

    invariant every plot: Plot {
      if is_joined[plot] {
        any found in pending { found.0 == plot }
      }
    }

    invariant is_joined.count(mark => mark) == pending.size

    if owners[ward.hall] != ward { continue }
    is_joined[ward.hall] = true
    pending.push((ward.hall, 0))
  }

  // No plot is pending more than once.
  for done in 0..plot_count {
    invariant is_joined.count(mark => mark) == done + pending.size
    invariant every plot: Plot {
      if plot == owners[plot].hall { is_joined[plot] }
    }

    invariant every plot: Plot {
      if is_joined[plot] { is_joined_to_hall(owners, plot) }
    }

    invariant every plot: Plot {
      if is_joined[plot] {
        has_spread_from(owners, is_joined, plot) or any found in pending { found.0 == plot }
      }
    }

    invariant every found in pending {
      found.1 >= 0 and is_walk_from_hall(owners, found.0, found.1)
    }

    (plot, steps) = pending.pop() else break
    for at, next in neighbors(plot) {
      invariant is_joined.count(mark => mark) == done + 1 + pending.size
      invariant every other: Plot {
        if other == owners[other].hall { is_joined[other] }
      }

      invariant every other: Plot {
        if is_joined[other] { is_joined_to_hall(owners, other) }
      }

      invariant every other: Plot {
        if is_joined[other] and other != plot {
          has_spread_from(owners, is_joined, other) or any found in pending { found.0 == other }
        }
      }

      invariant every seen in neighbors(plot)[..at] {
        if owners[seen] == owners[plot] { is_joined[seen] }
      }

      if owners[next] != owners[plot] or is_joined[next] { continue }
      prove is_walk_from_hall(owners, next, steps + 1)
      is_joined[next] = true
      pending.push((next, steps + 1))
    }
  }

  prove every plot: Plot {
    if is_joined[plot] { has_spread_from(owners, is_joined, plot) }
  }

  prove every plot: Plot {
    if is_joined_to_hall(owners, plot) { is_joined[plot] }
  } by {
    prove every steps: Int {
      if is_walk_from_hall(owners, plot, steps) { is_joined[plot] }
    } by {
      marks_follow_walks(owners, is_joined, plot, steps)
    }
  }

  is_joined
}

// Whether each of a plot's neighbors in the same ward is marked.
spec fn has_spread_from(owners: Owners, is_marked: [Bool; plot_count], plot: Plot) -> Bool {
  every next in neighbors(plot) {
    if owners[next] == owners[plot] { is_marked[next] }
  }
}

proof fn marks_follow_walks(owners: Owners, is_marked: [Bool; plot_count], end: Plot, steps: Int) {
  require every plot: Plot {
    if plot == owners[plot].hall { is_marked[plot] }
  }

  require every plot: Plot {
    if is_marked[plot] { has_spread_from(owners, is_marked, plot) }
  }

  claim if is_walk_from_hall(owners, end, steps) { is_marked[end] }
  decreases max(steps, 0)

  if steps > 0 {
    prove every previous: Plot {
      if is_walk_from_hall(owners, previous, steps - 1) { is_marked[previous] }
    } by {
      marks_follow_walks(owners, is_marked, previous, steps - 1)
    }
  }
}
