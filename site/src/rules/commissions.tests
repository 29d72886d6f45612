import ./wishes { Tally }

fn met(commission: Commission, got: (Int, Int, Int), pleased: Int) -> List<Bool> {
  outcome = Comparison {
    residents: Tally { parks: 45, markets: 30, fountains: 25 },
    wanted: Tally { parks: 9, markets: 6, fountains: 5 },
    got: Tally { parks: got.0, markets: got.1, fountains: got.2 },
    is_forecast: false,
  }

  commission.goals().map(goal => goal.is_met(outcome, pleased))
}

expect met(:fountains, (8, 4, 8), 27) == [false, false, false]
expect met(:fountains, (9, 1, 10), 28) == [true, false, true]
expect met(:fountains, (9, 0, 11), 0) == [true, true, false]
expect met(:markets, (8, 12, 0), 29) == [true, false, false]
expect met(:markets, (7, 13, 0), 30) == [true, true, true]
expect met(:fairness, (7, 7, 6), 37) == [false, false, false]
expect met(:fairness, (10, 6, 4), 38) == [true, false, true]
expect met(:fairness, (9, 6, 5), 0) == [true, true, false]
