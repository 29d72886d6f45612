import ./town { FamilySize, Household }

fn town_of(houses: [(Plot, Wish, FamilySize)]) -> Town {
  var built = Town()
  for (plot, wish, size) in houses {
    _ = built.place(plot, :house(Household { surname: "Tester", wish, size }))
  }

  built
}

test "a minority that's spread with care wins most of the wards" {
  // Each ward gets three people beside its hall, and then two more.
  election = hold(town_of([
    (1, :fountain, 3), (20, :fountain, 3), (77, :fountain, 3), (86, :park, 3), (21, :park, 3),
    (3, :park, 2), (39, :park, 2), (90, :market, 2), (78, :park, 2), (40, :park, 2),
  ]))
  expect election.tally(:conger) == Tally { markets: 2, fountains: 3 }
  expect election.votes() == Tally { parks: 14, markets: 2, fountains: 9 }
  expect election.wards_won() == Tally { parks: 2, fountains: 3 }
}

test "a lodger votes with the household" {
  var lodged = town_of([(1, :market, 2)])
  _ = lodged.place(0, :building(:market))
  expect hold(lodged).tally(:adder) == Tally { markets: 3 }
}
