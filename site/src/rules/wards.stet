// The five wards, and the map that divides the island among them.
import ./island { Plot, neighbors, plot_count }

part lemmas/wards

// Each ward votes at its own hall, on the coast.
pub table Ward | title: Str  | hall: Plot {
  adder        | "Adder"     | 2
  bootlace     | "Bootlace"  | 29
  conger       | "Conger"    | 84
  dachshund    | "Dachshund" | 85
  earthworm    | "Earthworm" | 30
}

// The ward of each plot. There's no way to write a plot that has two wards, or none.
pub type Owners = [Ward; plot_count]

// Whether someone could walk to this plot from its ward's hall in so many steps, going from
// neighbor to neighbor and never leaving the ward.
pub spec fn is_walk_from_hall(owners: Owners, plot: Plot, steps: Int) -> Bool {
  decreases max(steps, 0)

  if steps <= 0 { return plot == owners[plot].hall }
  any previous: Plot {
    neighbors(previous).has(plot)
      and owners[previous] == owners[plot]
      and is_walk_from_hall(owners, previous, steps - 1)
  }
}

// A number of steps with no limit, so that any walk can go one step further.
pub spec data Walk { steps: Int }

pub spec fn is_joined_to_hall(owners: Owners, plot: Plot) -> Bool {
  any walk: Walk {
    walk.steps >= 0 and is_walk_from_hall(owners, plot, walk.steps)
  }
}

// Whether every ward has its hall, and is in one piece.
pub spec fn is_whole(owners: Owners) -> Bool {
  (every ward: Ward { owners[ward.hall] == ward })
    and every plot: Plot { is_joined_to_hall(owners, plot) }
}

pub type WardMap { pub readonly owners: Owners }
  // No ward ever vanishes, since it keeps its hall.
  claim every ward: Ward { @owners[ward.hall] == ward }
  // Every ward is in one piece.
  claim every plot: Plot { is_joined_to_hall(@owners, plot) }

// The map that a town starts with, where each plot goes with the nearest hall. Between two halls,
// it goes to the ward that has less land so far.
pub fn WardMap.new() -> WardMap {
  var owners = [Ward.adder; plot_count], areas = Ward.all.map(_ => 0)
  for plot in island.plots {
    nearest = Ward.all.min_by(ward => (island.distance(plot, ward.hall), areas[Int(ward)]))
    owners[plot] = nearest else panic("there are no wards")
    areas[Int(owners[plot])] += 1
  }

  WardMap.checked(owners) else panic("the first wards aren't connected")
}

// Returns none if a ward would lose its hall, or be in pieces.
pub fn WardMap.checked(owners: Owners) -> WardMap? {
  claim if result is some(map) { map.owners == owners }
  claim (result is not none) == is_whole(owners)

  if Ward.all.any(ward => owners[ward.hall] != ward) { return none }
  if joined_to_halls(owners).has(false) { return none }
  WardMap { owners }
}

// Spreads out from each hall through its ward, and marks the plots that it gets to.
pub fn joined_to_halls(owners: Owners) -> [Bool; plot_count] {
  claim every plot: Plot { result[plot] == is_joined_to_hall(owners, plot) }

  var is_joined = [false; plot_count]
  var pending = List<Plot>()
  for at, ward in Ward.all {
    invariant is_joined.count(mark => mark) == pending.size
    invariant every plot: Plot {
      is_joined[plot] == (plot == owners[plot].hall and Int(owners[plot]) < at)
        and is_joined[plot] == pending.has(plot)
    }

    if owners[ward.hall] != ward { continue }
    is_joined[ward.hall] = true
    pending.push(ward.hall)
  }

  proof halls_are_joined(owners)

  // No plot is pending more than once.
  for done in 0..plot_count {
    invariant is_joined.count(mark => mark) == done + pending.size
    invariant is_right_so_far(owners, is_joined, pending, none)

    plot = pending.pop() else break
    for at, next in neighbors(plot) {
      invariant is_joined.count(mark => mark) == done + 1 + pending.size
      invariant is_right_so_far(owners, is_joined, pending, plot)
      invariant every seen in neighbors(plot)[..at] {
        owners[seen] != owners[plot] or is_joined[seen]
      }

      if owners[next] != owners[plot] or is_joined[next] { continue }
      proof joins_its_neighbor(owners, plot, next)
      is_joined[next] = true
      pending.push(next)
    }
  }

  proof marks_reach_everywhere(owners, is_joined)
  is_joined
}

pub proof fn halls_are_joined(owners: Owners) {
  claim every plot: Plot { plot != owners[plot].hall or is_joined_to_hall(owners, plot) }
}

pub proof fn joins_its_neighbor(owners: Owners, plot: Plot, next: Plot) {
  require neighbors(plot).has(next)
  claim if is_joined_to_hall(owners, plot) and owners[next] == owners[plot] {
    is_joined_to_hall(owners, next)
  }

  prove every walk: Walk {
    if walk.steps >= 0
        and is_walk_from_hall(owners, plot, walk.steps)
        and owners[next] == owners[plot] {
      is_joined_to_hall(owners, next)
    }
  } by {
    a_walk_joins(owners, next, Walk { steps: walk.steps + 1 })
  }
}
