// The order of play: ten households, an election, the five buildings that it chose, and so on.
import ./arrivals { TownNumber, term_count, turn_count, turns_per_term }
import ./balance { imbalance, is_no_more_extreme }
import ./borders
import ./clerk { Amendment }
import ./editions { Edition }
import ./election { Election }
import ./island { Plot, plots }
import ./town { Household, Tile, Town }
import ./wards { Ward }
import ./wishes { Tally, Wish }

// Every game is over after just this many moves.
pub const move_count = turn_count + term_count * Ward.all.size

// A building that a ward has voted for.
pub data Order { ward: Ward, building: Wish }

pub type Refusal = taken | outside(Ward) | game_over

pub type Game {
  pub readonly town: Town,
  // A turn is the arrival of one household. Buildings go up between turns.
  pub readonly turns_taken: Size = 0,
  pub readonly elections: List<Election> = [],
  // The buildings from the latest election that are still to be placed.
  pub readonly orders: List<Order> = [],
  // What the clerk did after the latest move.
  pub readonly amendments: List<Amendment> = [],
  newcomers: List<Household>,
}
  // There has been an election for every ten turns.
  claim @elections.size == @turns_taken / 10
  // A game has forty turns.
  claim @turns_taken <= @newcomers.size and @newcomers.size == 40
  // Each building that was won is standing or on order, and there are no others.
  claim every wish: Wish {
    @town.standing(wish) + @orders.count(order => order.building == wish) == wins(@elections, wish)
  }
  // There's room for the households and the buildings that are still to come.
  claim @town.vacancies() >= (40 - @turns_taken) + @orders.size + 5 * (4 - @elections.size)

// How many times a ward has chosen this building.
pub spec fn wins(elections: [Election], wish: Wish) -> Int {
  elections.sum(count => Ward.all.count(ward => count.winner(ward) == wish))
}

// The player is never left holding a tile that can't go anywhere.
pub proof fn there_is_always_a_move(played: Game) {
  claim played.is_over() or any plot: Plot { played.objection_to(plot) is none }
}

// A game doesn't end until all four elections have been held, and their buildings are up.
pub proof fn a_finished_town_has_what_it_voted_for(played: Game) {
  require played.is_over()
  claim played.turns_taken == 40 and played.elections.size == 4
  claim every wish: Wish { played.town.standing(wish) == wins(played.elections, wish) }
}

pub fn Game.new(number: TownNumber, edition: Edition = editions.latest) -> Game {
  claim result.town.edition == edition

  arrivals.Arrivals { founders, newcomers } = arrivals.deal(number)
  var founded = Town(edition: edition)
  for at, (plot, household) in founders {
    invariant founded.vacancies() >= island.plot_count - 5 - at

    _ = founded.place(plot, :house(household))
  }

  Game { town: founded, newcomers }
}

// The tile that's to be placed next, or none once the game is over.
pub fn Game.tile_in_hand(self) -> Tile? {
  claim match result {
    some(:building(wish)) => @orders.size > 0 and wish == @orders[0].building
    some(:house(household)) => @orders.is_empty()
      and @turns_taken < @newcomers.size
      and household == @newcomers[@turns_taken]
    none => @orders.is_empty() and @turns_taken >= @newcomers.size
  }

  if @orders.first() is some(order) { return :building(order.building) }
  :house(try @newcomers.get(@turns_taken))
}

// The tiles that follow the one in hand, up to the next election.
pub fn Game.tiles_to_come(self) -> List<Tile> {
  term_end = min((@elections.size + 1) * turns_per_term, turn_count)
  buildings = @orders.map(order => Tile.building(order.building))
  tiles = buildings + @newcomers[@turns_taken..term_end].map(household => Tile.house(household))
  tiles[min(1, tiles.size)..]
}

pub fn Game.is_over(self) -> Bool { @tile_in_hand() is none }

pub fn Game.has_election_to_come(self) -> Bool { @elections.size < term_count }

// Whether a building is in hand, and belongs to another ward that has room for it.
spec fn Game.is_in_wrong_ward(self, plot: Plot) -> Bool {
  @orders.size > 0 and @town.map.owners[plot] != @orders[0].ward and any site: Plot {
    @town.map.owners[site] == @orders[0].ward and @town.lots[site] is :vacant
  }
}

// Why the tile in hand can't go on this plot, if it can't. A building belongs in the ward that
// voted for it, unless that ward is full.
pub fn Game.objection_to(self, plot: Plot) -> Refusal? {
  claim match result {
    none =>
      @tile_in_hand() is not none and @town.lots[plot] is :vacant and not @is_in_wrong_ward(plot)
    some(:game_over) => @tile_in_hand() is none
    some(:taken) => @town.lots[plot] is not :vacant
    some(:outside(site)) => @is_in_wrong_ward(plot) and site == @orders[0].ward
  }

  proof island.each_plot_is_listed_once()
  if @is_over() { return :game_over }
  if @town.lots[plot] is not :vacant { return :taken }
  ward = try @building_site()
  if @town.ward_of(plot) == ward { none } else { :outside(ward) }
}

// The ward that the tile in hand has to go in, if there is one.
pub fn Game.building_site(self) -> Ward? {
  ward = (try @orders.first()).ward
  has_room = plots.any(plot => @town.ward_of(plot) == ward and @town.lots[plot] is :vacant)
  if has_room { ward } else { none }
}

// Places the tile in hand. After a tenth household the clerk has his say first, and then the wards
// vote.
pub fn Game.play(edit self, plot: Plot) {
  claim fails == (old @objection_to(plot) is not none)
  claim if fails { identical(self, old self) }
  claim if succeeds {
    old @tile_in_hand() is some(held) and @town.lots[plot] == :built(held)
  }

  // No other plot changes, so those that were vacant still are.
  claim every other: Plot {
    other == plot or @town.lots[other] == (old @town).lots[other]
  }

  // Nothing that has been built is ever built over.
  claim every other: Plot {
    (old @town).lots[other] is :vacant or @town.lots[other] == (old @town).lots[other]
  }

  // The map is the clerk's, drawn from the old one and a count of heads, and so are the minutes.
  claim if succeeds {
    @town.map == clerk.tidy((old @town).map, @town.census(), powers: @town.edition.powers).map
  }

  claim if succeeds {
    clerk.are_true_minutes(@amendments, (old @town).map, @town.map, @town.census())
  }

  // A boundary moves only if that shares out today's residents more evenly.
  claim @town.map == (old @town).map
    or imbalance(@town.map.owners, @town.census())
      < imbalance((old @town).map.owners, @town.census())
  claim is_no_more_extreme((old @town).map.owners, @town.map.owners, @town.census())

  // No house on a border is left where moving it would help.
  claim if succeeds { borders.are_settled(@town.map, @town.census()) }

  // A building uses up its own order and no other, and takes no turn.
  claim if succeeds and old @orders.size > 0 {
    @orders == (old @orders)[1..] and @turns_taken == old @turns_taken
  }

  // A household takes one turn, and only an election brings new orders.
  claim if succeeds and old @orders.size == 0 {
    @turns_taken == old @turns_taken + 1
      and (@orders.is_empty() or @elections.size > old @elections.size)
  }

  claim @newcomers == old @newcomers and @town.edition == (old @town).edition

  // An election is a count of the town as this move leaves it.
  claim @elections == old @elections or @elections == old @elections + [election.hold(@town)]

  // Its winners are the next five tiles.
  claim if @elections.size > old @elections.size {
    @orders == Ward.all.map(ward => Order {
      ward,
      building: @elections[@elections.size - 1].winner(ward),
    })
  }

  if @objection_to(plot) is some(refusal) { fail refusal }
  tile = @tile_in_hand() else fail Refusal.game_over
  @amendments = @town.place(plot, tile)
  if tile is :building(_) {
    _ = @orders.remove(0)
    return
  }

  @turns_taken += 1
  if @turns_taken % turns_per_term == 0 {
    count = election.hold(@town)
    @orders = Ward.all.map(ward => Order { ward, building: count.winner(ward) })
    @elections.push(count)
    prove every wish: Wish {
      wins(@elections, wish)
        == wins(old @elections, wish) + @orders.count(order => order.building == wish)
    }
  }
}

// The buildings that the elections have supplied, whether or not they've been placed yet.
pub fn Game.buildings_won(self) -> Tally {
  claim every wish: Wish { result.get(wish) == wins(@elections, wish) }

  Tally.by(wish => @elections.sum(count => count.wards_won().get(wish)))
}
