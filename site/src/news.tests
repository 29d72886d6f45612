import ./rules/wishes { Tally }

fn headline_for(wards: [(Int, Int, Int); 5]) -> Text {
  headline(Election {
    tallies: wards.map(((parks, markets, fountains)) => Tally { parks, markets, fountains }),
    choosers: List.filled(5, none),
  })
}

expect headline_for([(2, 0, 3), (2, 0, 3), (0, 2, 3), (5, 0, 0), (5, 0, 0)])
  == "Shock win for fountains on 36% of the vote"

expect headline_for([(5, 0, 0), (5, 0, 0), (5, 0, 0), (0, 5, 0), (0, 0, 5)])
  == "Town gets what it voted for, to general surprise"

expect headline_for([(3, 2, 0), (3, 2, 0), (3, 0, 2), (3, 0, 2), (0, 5, 0)])
  == "Landslide for parks"

expect headline_for([(3, 0, 2), (3, 0, 2), (3, 0, 2), (1, 4, 0), (1, 4, 0)])
  == "6 votes for fountains, and not one fountain"

expect headline_for([(5, 0, 0), (5, 0, 0), (2, 3, 0), (2, 3, 0), (2, 0, 3)])
  == "Something for everyone, and grumbling all round"

// Parks trail in votes, but share the most wards with markets, so they haven't won.
expect headline_for([(3, 2, 0), (3, 2, 0), (0, 5, 0), (0, 5, 0), (0, 0, 5)])
  == "Something for everyone, and grumbling all round"
