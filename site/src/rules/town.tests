fn house(wish: Wish, size: FamilySize) -> Tile {
  :house(Household { surname: "Tester", wish, size })
}

fn houses(town: Town) -> Int { town.lots.count(lot => lot is :built(:house(_))) }

test "a new town has five halls and nobody in it" {
  town = Town()
  expect town.lots.count(lot => lot is :hall) == 5
  expect (town.residents(), houses(town)) == (0, 0)
}

test "only the right building, right next door, brings a lodger, and it only brings one" {
  var town = Town()
  _ = town.place(45, house(:fountain, 3))
  _ = town.place(44, :building(:park))
  _ = town.place(47, :building(:fountain))
  expect (town.residents(), town.pleased_households()) == (3, 0)
  _ = town.place(46, :building(:fountain))
  expect (town.residents(), town.pleased_households()) == (4, 1)
  _ = town.place(34, :building(:fountain))
  expect (town.residents(), houses(town)) == (4, 1)
}

test "a household that moves in beside its wish has a lodger at once" {
  var town = Town()
  _ = town.place(44, :building(:market))
  _ = town.place(45, house(:market, 1))
  expect town.residents_at(45) == 2
}

test "the clerk redraws the wards as soon as a house upsets them" {
  var town = Town()
  expect town.place(8, house(:park, 4)).is_empty()
  expect town.ward_of(9) == :adder
  expect town.place(9, house(:park, 1)).size == 1
  expect (town.ward_of(8), town.ward_of(9)) == (:adder, :bootlace)
}
