import ./island { plot_count }

fn census_of(houses: [(Plot, u8)]) -> Census {
  var census = [u8(0); plot_count]
  for (plot, people) in houses { census[plot] = people }
  census
}

test "an empty island is left alone" {
  expect tidy(WardMap(), census_of([])) == Ruling { map: WardMap(), amendments: [] }
}

test "a house isn't moved just to make another ward the crowded one" {
  expect tidy(WardMap(), census_of([(25, 4)])).amendments.is_empty()
}

test "a crowded ward shares its houses with both of its neighbors" {
  census = census_of([(7, 3), (8, 3), (9, 3)])
  expect populations(WardMap().owners, census) == [9, 0, 0, 0, 0]
  expect populations(tidy(WardMap(), census).map.owners, census) == [3, 3, 0, 0, 3]
}

test "a ward can't take people from one that it doesn't border" {
  census = census_of([(24, 3), (25, 3), (34, 3), (35, 3), (45, 3)])
  ruling = tidy(WardMap(), census, powers: :handovers_only)
  expect populations(ruling.map.owners, census) == [6, 3, 3, 0, 3]
}

test "the clerk redraws several wards together to close a gap of six, but not one of five" {
  var census = census_of([(24, 3), (25, 3), (34, 3), (35, 3), (45, 3)])
  stuck = tidy(WardMap(), census, powers: :handovers_only).map
  redrawing = Redrawing { land: [24, 34, 44], before: [6, 3, 3, 0, 3], after: [3, 3, 3, 3, 3] }
  expect tidy(stuck, census).amendments == [:redrawing(redrawing)]

  census[86] = 1
  expect populations(stuck.owners, census) == [6, 3, 3, 1, 3]
  expect tidy(stuck, census).amendments.is_empty()
}

test "a ward reaches across empty land for a house, and the clerk notes the numbers" {
  expect tidy(WardMap(), census_of([(8, 4), (9, 1)])).amendments == [
    :handover(Handover {
      from: :adder,
      to: :bootlace,
      land: [9, 10],
      people: 1,
      crowded: 5,
      sparse: 0,
    }),
  ]
}

test "the clerk refuses a proposal that's no better, or that leaves a ward in pieces" {
  var map = WardMap()
  census = census_of([(8, 4), (9, 1)])
  offers: List<List<Plot>> = [[10], [10, 9, 8], [9]]
  for land in offers {
    expect amend(edit map, census, survey.Proposal { from: :adder, to: :bootlace, land }) is none
  }

  expect map == WardMap()
}

test "the minutes leave out land that a proposal names twice, or that isn't the ward's to give" {
  var map = WardMap()
  proposal = survey.Proposal { from: :adder, to: :bootlace, land: [10, 9, 9, 90] }
  expect amend(edit map, census_of([(8, 4), (9, 1), (90, 2)]), proposal)
    == Handover { from: :adder, to: :bootlace, land: [9, 10], people: 1, crowded: 5, sparse: 0 }
}

test "once the clerk has finished, he has nothing to add" (houses: List<(Plot, u8)>) {
  census = census_of(houses)
  ruling = tidy(WardMap(), census)
  expect tidy(ruling.map, census).amendments.is_empty()
  expect populations(ruling.map.owners, census).sum() == census.sum(people => Int(people))
}
