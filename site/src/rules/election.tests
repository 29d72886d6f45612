import random
import ./arrivals { TownNumber }
import ./editions { Edition }
import ./game { Game }
import ./town { FamilySize }

fn town_of(houses: [(Plot, Wish, FamilySize)]) -> Town {
  var built = Town()
  for (plot, wish, size) in houses {
    _ = built.place(plot, :house(Household { surname: "Tester", wish, size }))
  }

  built
}

test "a minority that's spread with care wins most of the wards" {
  // Each ward gets three people beside its hall, and then two more.
  election = hold(town_of([
    (1, :fountain, 3), (20, :fountain, 3), (77, :fountain, 3), (86, :park, 3), (21, :park, 3),
    (3, :park, 2), (39, :park, 2), (90, :market, 2), (78, :park, 2), (40, :park, 2),
  ]))
  expect election.tally(:conger) == Tally { markets: 2, fountains: 3 }
  expect election.votes() == Tally { parks: 14, markets: 2, fountains: 9 }
  expect election.wards_won() == Tally { parks: 2, fountains: 3 }
}

test "a lodger votes with the household" {
  var lodged = town_of([(1, :market, 2)])
  _ = lodged.place(0, :building(:market))
  expect hold(lodged).tally(:adder) == Tally { markets: 3 }
}

// Who chooses in a ward, as someone would find out by walking from its hall one step at a time, and
// knocking at the doors in order.
fn first_to_answer(town: Town, ward: Ward, votes: Tally) -> Plot? {
  most = max(votes.parks, max(votes.markets, votes.fountains))
  tied = Wish.all.filter(wish => votes.get(wish) == most)
  if tied.size == 1 { return none }
  var reached: List<Plot> = [ward.hall]
  while reached.size < plots.size {
    reached = plots.filter(
      plot => reached.has(plot) or island.neighbors(plot).any(next => reached.has(next))
    )
    for plot in reached {
      :built(:house(household)) = town.lots[plot] else continue
      if town.map.owners[plot] == ward and tied.has(household.wish) { return plot }
    }
  }

  none
}

test "after every move, a tie goes to the household that a walk from the hall finds first" {
  set_time_limit(120s)
  var ties = 0
  for number in 1..=20 {
    var played = Game(TownNumber(number), edition: :hall_ties), rng = random.new(number)
    while rng.choice(plots.filter(plot => played.objection_to(plot) is none)) is some(plot) {
      played.play(plot)
      count = hold(played.town)
      for ward in Ward.all {
        found = first_to_answer(played.town, ward, count.tally(ward))
        expect count.chooser(ward)?.plot == found
        if found is some(home) {
          expect played.town.household_at(home)?.wish == count.winner(ward)
          ties += 1
        } else {
          expect count.tally(ward).lead(count.winner(ward)) > 0
        }
      }
    }
  }

  expect ties > 200
}

test "in the earlier editions, the cheaper building wins a tie and no household chooses" {
  edition = each(Edition.handovers_only, Edition.cheapest_ties)
  var played = Game(5, edition: edition)
  played.play(32)
  count = hold(played.town)
  expect count.tally(:earthworm) == Tally { parks: 2, fountains: 2 }
  expect count.winner(:earthworm) == :park and count.chooser(:earthworm) is none
}

expect cheapest_leader(Tally { parks: 2, markets: 3, fountains: 4 }) == :fountain
expect cheapest_leader(Tally { parks: 2, markets: 4, fountains: 4 }) == :market
expect cheapest_leader(Tally { parks: 4, markets: 4, fountains: 4 }) == :park
