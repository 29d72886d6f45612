// The five wards, and the map that divides the island among them.
import ./island { Plot, neighbors, plot_count }

// Each ward votes at its own hall, on the coast.
pub table Ward | title: Str  | hall: Plot {
  adder        | "Adder"     | 2
  bootlace     | "Bootlace"  | 29
  conger       | "Conger"    | 84
  dachshund    | "Dachshund" | 85
  earthworm    | "Earthworm" | 30
}

// The ward of each plot. There's no way to write a plot that has two wards, or none.
pub type Owners = [Ward; plot_count]

// Whether someone could walk to this plot from its ward's hall in so many steps, going from
// neighbor to neighbor and never leaving the ward.
spec fn is_walk_from_hall(owners: Owners, plot: Plot, steps: Int) -> Bool {
  decreases max(steps, 0)

  if steps <= 0 { return plot == owners[plot].hall }
  any previous: Plot {
    neighbors(previous).has(plot)
      and owners[previous] == owners[plot]
      and is_walk_from_hall(owners, previous, steps - 1)
  }
}

spec fn is_joined_to_hall(owners: Owners, plot: Plot) -> Bool {
  any steps: Int { steps >= 0 and is_walk_from_hall(owners, plot, steps) }
}

pub type WardMap { pub readonly owners: Owners }
  // No ward ever vanishes, since it keeps its hall.
  claim every ward: Ward { @owners[ward.hall] == ward }
  // Every ward is in one piece.
  claim every plot: Plot { is_joined_to_hall(@owners, plot) }

// The map that a town starts with, where each plot goes with the nearest hall. Between two halls,
// it goes to the ward that has less land so far.
pub fn WardMap.new() -> WardMap {
  var owners = [Ward.adder; plot_count], areas = Ward.all.map(_ => 0)
  for plot in island.plots {
    nearest = Ward.all.min_by(ward => (island.distance(plot, ward.hall), areas[Int(ward)]))
    owners[plot] = nearest else panic("there are no wards")
    areas[Int(owners[plot])] += 1
  }

  WardMap.checked(owners) else panic("the first wards aren't connected")
}

// Returns none if a ward would lose its hall, or be in pieces.
pub fn WardMap.checked(owners: Owners) -> WardMap? {
  claim if result is some(map) { map.owners == owners }

  if Ward.all.any(ward => owners[ward.hall] != ward) { return none }
  if joined_to_halls(owners).has(false) { return none }
  WardMap { owners }
}

// Spreads out from each hall through its ward, and marks the plots that it gets to.
pub fn joined_to_halls(owners: Owners) -> [Bool; plot_count] {
  claim every plot: Plot {
    if result[plot] { is_joined_to_hall(owners, plot) }
  }

  var is_joined = [false; plot_count]
  var pending = List<(Plot, Int)>()
  for ward in Ward.all {
    if owners[ward.hall] != ward { continue }
    is_joined[ward.hall] = true
    pending.push((ward.hall, 0))
  }

  // No plot is pending more than once.
  for _ in 0..plot_count {
    invariant every found in pending {
      found.1 >= 0 and is_walk_from_hall(owners, found.0, found.1)
    }

    (plot, steps) = pending.pop() else break
    for next in neighbors(plot) {
      if owners[next] != owners[plot] or is_joined[next] { continue }
      prove is_walk_from_hall(owners, next, steps + 1)
      is_joined[next] = true
      pending.push((next, steps + 1))
    }
  }

  is_joined
}
