import ./island { distance, plots }

// A slow way to tell whether a ward is in one piece, which uses neither halls nor lists of
// neighbors.
fn is_in_one_piece(owners: Owners, ward: Ward) -> Bool {
  land = plots.filter(plot => owners[plot] == ward)
  var piece: List<Plot> = [land.first() else return false]
  loop {
    grown = land.filter(plot => piece.any(other => distance(plot, other) <= 1))
    if grown == piece { return piece == land }
    piece = grown
  }
}

test "on the first map, no plot is nearer to another ward's hall than to its own" {
  map = WardMap()
  for plot in plots {
    expect Ward.all.all(ward => distance(plot, map.owners[plot].hall) <= distance(plot, ward.hall))
  }
}

test "a ward can't have an outpost, or take another's hall" {
  var with_outpost = copy WardMap().owners
  with_outpost[90] = :adder
  expect WardMap.checked(with_outpost) is none
  expect WardMap.checked([Ward.adder; plot_count]) is none
}

test "a map is accepted just when each ward is in one piece" (grabs: List<(Plot, u8)>) {
  var map = WardMap()
  for (plot, side) in grabs {
    // A ward reaches out three plots in a straight line, which often cuts another in two.
    var owners = copy map.owners, hex = island.hex_of(plot)
    for _ in 0..3 {
      hex = hex.across(side)
      if island.plot_at(hex) is some(taken) { owners[taken] = map.owners[plot] }
    }

    is_sound = Ward.all.all(ward => owners[ward.hall] == ward and is_in_one_piece(owners, ward))
    expect (WardMap.checked(owners) is not none) == is_sound
    map = WardMap.checked(owners) else continue
  }
}
