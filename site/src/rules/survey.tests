// What the clerk never misses, judged by a slow inspector who shares none of his search or his
// sums.
import random
import ./arrivals { TownNumber }
import ./editions { Edition }
import ./game { Game }
import ./island { distance }

// As much of a town as the clerk sees.
data Headcount { owners: Owners, census: Census }

fn headcount_of(played: Game) -> Headcount {
  Headcount { owners: played.town.map.owners, census: played.town.census() }
}

// A way for one ward to reach into another: plots of `from`, starting beside `to`.
data Way { from: Ward, to: Ward, land: List<Plot> }

fn Way.tip(self) -> Plot { @land[@land.size - 1] }

fn heads_on(town: Headcount, land: [Plot]) -> Int { land.sum(plot => Int(town.census[plot])) }

fn ward_sizes(town: Headcount) -> List<Int> {
  Ward.all.map(ward => heads_on(town, plots.filter(plot => town.owners[plot] == ward)))
}

fn widest_gap(town: Headcount) -> Int {
  sizes = ward_sizes(town).sorted()
  sizes[4] - sizes[0]
}

// The people who could still walk to their hall, if this way were given up.
fn heads_kept(town: Headcount, way: Way) -> Int {
  var kept: List<Plot> = [way.from.hall], done = 0
  while done < kept.size {
    for next in neighbors(kept[done]) {
      if town.owners[next] == way.from and not way.land.has(next) and not kept.has(next) {
        kept.push(next)
      }
    }

    done += 1
  }

  heads_on(town, kept)
}

fn narrows_the_gap(town: Headcount, sizes: [Int], way: Way) -> Bool {
  (crowded, sparse) = (sizes[Int(way.from)], sizes[Int(way.to)])
  moved = crowded - heads_kept(town, way)
  ((crowded - moved) - (sparse + moved)).abs() < crowded - sparse
}

// Every way of one plot, by which a ward could reach into a larger one.
fn first_steps(town: Headcount, sizes: [Int]) -> List<Way> {
  var ways = List<Way>()
  for plot in plots {
    from = town.owners[plot]
    for to in Ward.all {
      if plot == from.hall or sizes[Int(from)] <= sizes[Int(to)] { continue }
      if neighbors(plot).any(next => town.owners[next] == to) {
        ways.push(Way { from, to, land: [plot] })
      }
    }
  }

  ways
}

// The ways that go one plot further. A way ends when it comes to a house.
fn next_steps(town: Headcount, way: Way) -> List<Way> {
  if town.census[way.tip()] > 0 { return [] }
  neighbors(way.tip())
    .filter(next => town.owners[next] == way.from and next != way.from.hall)
    .map(next => Way { ..way, land: way.land + [next] })
}

// For each house that a smaller ward could reach, all of its shortest ways there.
fn shortest_ways(town: Headcount, sizes: [Int]) -> List<List<Way>> {
  var found = Map<(Ward, Plot), List<Way>>(), ways = first_steps(town, sizes)
  while not ways.is_empty() {
    for way in ways { found.get_or_insert((way.to, way.tip()), []).push(way) }
    ways =
      ways.flat_map(way => next_steps(town, way)).filter(way => not found.has((way.to, way.tip())))
  }

  found.values().filter(rivals => town.census[rivals[0].tip()] > 0)
}

// A way to each house that would be worth fetching by any of the shortest ways to it.
fn plain_improvements(town: Headcount) -> List<Way> {
  sizes = ward_sizes(town)
  shortest_ways(town, sizes)
    .filter(ways => ways.all(way => narrows_the_gap(town, sizes, way)))
    .map(ways => ways[0])
}

// Whether any land at all could go from one ward to another, and narrow the gap between them. Such
// land would include a way to a house, and that way would do as well, so it's enough to try those.
fn could_any_handover_help(town: Headcount) -> Bool {
  sizes = ward_sizes(town)
  var ways = first_steps(town, sizes)
  while ways.pop() is some(way) {
    if narrows_the_gap(town, sizes, way) { return true }

    // If it moves anybody, it moves too many, and a longer way would move no fewer.
    if heads_kept(town, way) < sizes[Int(way.from)] { continue }
    ways.append(next_steps(town, way).filter(longer => not has_shortcut(town, longer)))
  }

  false
}

// Whether the tip could be reached without the plot before it.
fn has_shortcut(town: Headcount, way: Way) -> Bool {
  earlier = way.land[..way.land.size - 2]
  neighbors(way.tip()).any(next => town.owners[next] == way.to or earlier.has(next))
}

// How far a player strays from the plot that they like to build around.
table Habit | straying: Int {
  packed    | 1
  huddled   | 3
  scattered | 100
}

// The town after each move of a whole game.
fn towns_of_a_game(number: TownNumber, favorite: Plot, habit: Habit) -> List<Headcount> {
  var played = Game(number), rng = random.new(number), towns = List<Headcount>()
  while not played.is_over() {
    dislike = plots.map(plot => 100 * distance(favorite, plot) + rng.below(100 * habit.straying))
    allowed = plots.filter(plot => played.objection_to(plot) is none)
    played.play(allowed.min_by(plot => dislike[plot]) else panic("there's nowhere to play"))
    towns.push(headcount_of(played))
  }

  towns
}

// The same for a player who tries every plot, and takes the one that leaves the wards least equal.
fn towns_of_a_spiteful_game(number: TownNumber) -> List<Headcount> {
  var played = Game(number), towns = List<Headcount>()
  while not played.is_over() {
    trials = plots.filter(plot => played.objection_to(plot) is none).map(plot => {
      var trial = copy played
      trial.play(plot)
      trial
    })

    played = trials.max_by(trial => ward_sizes(headcount_of(trial)).sum(size => size * size))
      else panic("there's nowhere to play")
    towns.push(headcount_of(played))
  }

  towns
}

const election_days = [9, 24, 39, 54]

fn town_after(number: TownNumber, moves: [Plot], edition: Edition = editions.latest) -> Headcount {
  var played = Game(number, edition: edition)
  for plot in moves { played.play(plot) }
  headcount_of(played)
}

test "the inspector finds what there is to improve on a map that the clerk hasn't seen" {
  var town = Headcount { owners: WardMap().owners, census: [u8(0); plot_count] }
  town.census[9] = 1
  expect plain_improvements(town) == [] and not could_any_handover_help(town)
  town.census[8] = 4
  expect plain_improvements(town).has(Way { from: :adder, to: :bootlace, land: [10, 9] })
  expect could_any_handover_help(town)
}

test "however houses are placed, the clerk fetches any that all the shortest ways make worthwhile" (
  number: TownNumber,
  favorite: Plot,
  habit: Habit,
) {
  set_time_limit(120s)
  for town in towns_of_a_game(number, favorite, habit) { expect plain_improvements(town) == [] }
}

test "no handover can help a ward that's walled off, since it would cut off too many people" {
  first = town_after(4403, [80, 72, 87, 79, 73, 81, 71, 78, 88, 63], edition: :handovers_only)
  expect ward_sizes(first) == [2, 9, 7, 9, 8] and not could_any_handover_help(first)

  worst = town_after(
    1157,
    [
      11, 12, 20, 28, 27, 18, 37, 36, 38, 10, 17, 47, 46, 55, 26, 5, 4, 49, 25, 3, 16, 39, 48, 35,
      9,
    ],
    edition: :handovers_only,
  )
  expect ward_sizes(worst).sorted() == [4, 13, 15, 15, 18] and not could_any_handover_help(worst)
}

test "the clerk tries one shortest way to each house, so he misses one that needs a detour" {
  town = town_after(71, [45, 68])
  sizes = ward_sizes(town)
  expect sizes == [2, 4, 4, 2, 2] and could_any_handover_help(town)
}

test "a ward that's walled off, or needs a detour, still gets its share" {
  walled_off = town_after(4403, [80, 72, 87, 79, 73, 81, 71, 78, 88, 63])
  roundabout = town_after(117, [47, 16, 38, 15, 39, 50, 49, 37, 3, 48])
  expect widest_gap(roundabout) <= 5 and widest_gap(walled_off) <= 5
}

// No limit holds for every game, so these two play the same ones each time.
test "whatever a player's habit, the wards vote within five people of each other" {
  set_time_limit(120s)
  habit = Habit.all[each(0..Habit.all.size)]
  for favorite in plots {
    towns = towns_of_a_game(favorite + 1, favorite, habit)
    for day in election_days { expect widest_gap(towns[day]) <= 5 }
  }
}

test "a player who tries to unbalance the wards can't get them to vote over five apart" {
  set_time_limit(120s)
  towns = towns_of_a_spiteful_game(TownNumber(each(1..9)))
  for day in election_days { expect widest_gap(towns[day]) <= 5 }
}

test "once in a long while, no draft can free a ward that's walled off" {
  town = town_after(114, [
    6, 47, 17, 74, 10, 0, 1, 7, 13, 11, 16, 27, 60, 70, 31, 23, 25, 14, 35, 8, 18, 38, 79, 5, 33,
  ])
  expect ward_sizes(town) == [14, 15, 15, 6, 13] and not could_any_handover_help(town)
}
