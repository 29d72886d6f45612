expect hexes.size == plot_count

test "a plot has six neighbors inland, four on a shore and three at a corner" {
  expect neighbors(45) == [34, 35, 44, 46, 55, 56]
  expect neighbors(2) == [1, 3, 8, 9]
  expect neighbors(40) == [30, 41, 51]
}

test "a plot's neighbors are the plots across its sides, and it's a neighbor of theirs" {
  for plot in plots {
    across = [0, 1, 2, 3, 4, 5].filter_map(side => plot_at(hex_of(plot).across(side)))
    expect neighbors(plot) == across.sorted()
    expect across.all(other => neighbors(other).has(plot))
  }
}

test "the island is ten steps across, and the sea has no plots" {
  expect distance(0, 90) == 10 and distance(40, 50) == 10
  expect plot_at(Hex { column: 3, row: 3 }) is none
}

test "the distance between two plots is the fewest steps from neighbor to neighbor" {
  for from in plots {
    expect distance(from, from) == 0
    for to in plots.filter(plot => plot != from) {
      expect neighbors(to).map(next => distance(from, next) + 1).min() == distance(from, to)
    }
  }
}
