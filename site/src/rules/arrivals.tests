test "every term brings 11 people for parks, 8 for markets and 6 for fountains" (
  number: TownNumber,
) {
  newcomers = deal(number).newcomers
  expect newcomers.size == 40
  for term in newcomers.chunks(10) {
    people = Wish.all.map(wish => term.sum(family => if family.wish == wish {
      Int(family.size)
    } else {
      0
    }))

    expect people == [11, 8, 6]
  }
}

test "each ward has a founder, and no two households share a name" (number: TownNumber) {
  Arrivals { founders, newcomers } = deal(number)
  expect founders.map(founder => WardMap().owners[founder.0]) == Ward.all
  everyone = founders.map(founder => founder.1) + newcomers
  expect Set.of(everyone.map(family => family.surname)).size == 45
}

expect deal(7) != deal(8)
expect town_name(1) == "Much Wriggling"
