// The town that people wanted, beside the town that they got.
import ./election
import ./game { Game }
import ./wards { Ward }
import ./wishes { Tally, Wish }

pub data Comparison {
  // How many of today's residents have each wish.
  residents: Tally,
  // The buildings that there would be if they were shared out in proportion to those wishes.
  wanted: Tally,
  got: Tally,
  // Until the first election, `got` is what a vote today would give.
  is_forecast: Bool,
}

// How far a wish's share is above its exact one, where a whole thing counts as `votes.total()`.
spec fn excess(shares: Tally, votes: Tally, wish: Wish) -> Int {
  opaque
  shares.get(wish) * votes.total() - shares.total() * votes.get(wish)
}

// No share is a whole thing away from the exact one, and passing a thing from one wish to another
// would bring them no closer.
spec fn is_in_proportion(shares: Tally, votes: Tally) -> Bool {
  every wish: Wish {
    excess(shares, votes, wish).abs() < votes.total() and every other: Wish {
      excess(shares, votes, wish) - excess(shares, votes, other) <= votes.total()
    }
  }
}

pub fn compare(played: Game) -> Comparison {
  claim result.residents.total() == played.town.residents()
  claim result.wanted.total() == result.got.total()
  claim result.is_forecast == (played.turns_taken < 10)

  // The town that they got is the winners of the elections, or before those, of a vote today.
  claim every wish: Wish {
    result.got.get(wish)
      == if result.is_forecast {
        Ward.all.count(ward => election.hold(played.town).winner(ward) == wish)
      } else {
        game.wins(played.elections, wish)
      }
  }

  // So it shows no building that isn't on the map or in line, and leaves none out.
  claim every wish: Wish {
    result.is_forecast
      or result.got.get(wish)
        == played.town.standing(wish) + played.orders.count(order => order.building == wish)
  }

  // The town that they wanted is shared out by the wishes of everyone who lives there today.
  claim every wish: Wish {
    result.residents.get(wish) == Ward.all.sum(ward => election.voters(played.town, ward, wish))
  }

  claim is_in_proportion(result.wanted, result.residents)

  is_forecast = played.elections.is_empty()
  got = if is_forecast { election.hold(played.town).wards_won() } else { played.buildings_won() }
  residents = election.wishes_of(played.town)
  Comparison { residents, wanted: share_out(got.total(), residents), got, is_forecast }
}

// How many more of these buildings the town got than it wanted. It's negative for fewer.
pub fn Comparison.surplus(self, wish: Wish) -> Int { @got.get(wish) - @wanted.get(wish) }

// How many buildings would have to be swapped to turn one town into the other.
pub fn Comparison.difference(self) -> Int {
  // It's those that are left once the two towns' buildings have been paired off.
  claim result == Wish.all.sum(wish => @got.get(wish) - min(@got.get(wish), @wanted.get(wish)))

  Wish.all.sum(wish => max(@surplus(wish), 0))
}

// Shares out whole things, such as buildings or percentage points, in proportion to the votes. Each
// wish gets its share rounded down, and what's left goes to those that lost most in the rounding.
pub fn share_out(things: Int, votes: Tally) -> Tally {
  require things >= 0 and votes.total() > 0
  require votes.parks >= 0 and votes.markets >= 0 and votes.fountains >= 0
  claim result.total() == things
  claim is_in_proportion(result, votes)

  rounded = Tally.by(wish => things * votes.get(wish) / votes.total())
  lost = Tally.by(wish => things * votes.get(wish) % votes.total())
  spare = things - rounded.total()
  prove spare * votes.total() == lost.total()
  prove 0 <= spare <= 2
  shares = Tally.by(wish => rounded.get(wish) + if rank(lost, wish) < spare { 1 } else { 0 })
  prove shares.total() == things
  prove every wish: Wish { 0 <= lost.get(wish) < votes.total() }
  prove every wish: Wish {
    excess(shares, votes, wish)
      == (if rank(lost, wish) < spare { votes.total() } else { 0 }) - lost.get(wish)
  }

  shares
}

// How many wishes are ahead of this one, counting those that tie with it and are cheaper.
fn rank(tally: Tally, wish: Wish) -> Int {
  Wish.all.count(
    other => tally.get(other) > tally.get(wish)
      or (tally.get(other) == tally.get(wish) and Int(other) < Int(wish))
  )
}

expect share_out(20, Tally { parks: 11, markets: 8, fountains: 6 })
  == Tally { parks: 9, markets: 6, fountains: 5 }

expect share_out(100, Tally { parks: 1, markets: 1, fountains: 1 })
  == Tally { parks: 34, markets: 33, fountains: 33 }

expect share_out(5, Tally { fountains: 2 }) == Tally { fountains: 5 }

test "before any election, the founders' five wards would get just what they want" {
  founded = compare(Game(1))
  expect founded.is_forecast and founded.difference() == 0
  expect founded.got == Tally { parks: 2, markets: 2, fountains: 1 }
}
