import random { Rng }

fn play_anywhere(edit game: Game, edit rng: Rng) {
  allowed = plots.filter(plot => game.objection_to(plot) is none)
  game.play(rng.choice(allowed) else panic("there's nowhere to play"))
}

fn game_after(moves: Int, number: TownNumber = 1) -> Game {
  var game = Game(number), rng = random.new(number)
  for _ in 0..moves { play_anywhere(edit game, edit rng) }
  game
}

test "every town number gives a game that starts with two people in each ward" {
  set_time_limit(120s)
  for number in 1..=arrivals.town_count {
    sizes = election.hold(Game(number).town).tallies.map(tally => tally.total())
    expect (number, sizes) == (number, [2, 2, 2, 2, 2])
  }
}

test "the tenth household brings an election, whose winners are the next five tiles" {
  expect game_after(9).elections.is_empty()
  expect game_after(9).tiles_to_come().is_empty()
  count = game_after(10).elections[0]
  for at, ward in Ward.all {
    expect game_after(10 + at).tile_in_hand() == :building(count.winner(ward))
  }

  expect game_after(15).tile_in_hand() is some(:house(_))
  expect game_after(15).tiles_to_come().size == 9
}

test "a tile can't go on a hall or a house, and a building can't go in another ward" {
  var game = Game(1)
  expect game.play(Ward.adder.hall) fails :taken
  game.play(45)
  expect game.play(45) fails :taken

  game = game_after(10)
  elsewhere = plots.first_where(
    plot => game.town.ward_of(plot) != :adder and game.town.lots[plot] is :vacant
  ) else panic("the town is full")
  expect game.play(elsewhere) fails :outside(:adder)
}

test "a full ward's building may go anywhere" {
  var game = Game(1)
  for plot in [9, 3, 1, 10, 17, 16, 4, 5, 7, 0] { game.play(plot) }
  vacant = plots.filter(plot => game.town.lots[plot] is :vacant)
  expect game.orders[0].ward == :adder and game.building_site() is none and not vacant.is_empty()
  expect vacant.all(plot => game.town.ward_of(plot) != :adder and game.objection_to(plot) is none)
}

test "a game ends after 60 moves, with the 20 buildings that were voted for" {
  number = TownNumber(each(1..6))
  expect move_count == 60 and not game_after(59, number: number).is_over()
  var game = game_after(60, number: number)
  expect game.is_over() and game.elections.size == 4
  expect game.town.lots.count(lot => lot is :built(:house(_))) == 45
  standing = Tally.by(wish => game.town.lots.count(lot => lot == :built(:building(wish))))
  expect standing == game.buildings_won() and standing.total() == 20
  expect game.play(0) fails :game_over
}

test "in careless play, the wards go to the polls within one large household of each other" {
  for count in game_after(60, number: TownNumber(each(6..11))).elections {
    populations = count.tallies.map(tally => tally.total()).sorted()
    expect populations[0] > 0 and populations[4] - populations[0] <= 5
  }
}
