// What stands on each plot, who lives there, and which ward it's in.
import ./balance { Census, imbalance }
import ./borders
import ./clerk { Amendment }
import ./editions { Edition }
import ./island { Plot, neighbors, plot_count, plots }
import ./wards { Ward, WardMap }
import ./wishes { Wish }

pub type FamilySize = Int where 1 <= it <= 4
pub data Household { surname: Text, wish: Wish, size: FamilySize }

pub type Tile = house(Household) | building(Wish)
pub type Lot = vacant | hall | built(Tile)

pub type Town {
  pub readonly lots: List<Lot>,
  pub readonly map: WardMap,
  pub readonly edition: Edition,
} where lots.size == plot_count

pub spec fn Town.vacancies(self) -> Int { @lots.count(lot => lot is :vacant) }

// How many of these buildings have gone up.
pub spec fn Town.standing(self, wish: Wish) -> Int {
  @lots.count(lot => lot is :built(:building(built)) and built == wish)
}

pub fn Town.new(edition: Edition = editions.latest) -> Town {
  claim result.edition == edition
  claim result.vacancies() >= plot_count - 5
  claim every wish: Wish { result.standing(wish) == 0 }

  var lots = List.filled(plot_count, Lot.vacant)
  for ward in Ward.all { lots[ward.hall] = :hall }
  Town { lots, map: WardMap(), edition }
}

// Builds on a vacant plot, and calls in the clerk. This is the only way that a town changes.
pub fn Town.place(edit self, plot: Plot, tile: Tile) -> List<Amendment> {
  require @lots[plot] is :vacant
  claim @lots[plot] == :built(tile)
  claim every other: Plot { other == plot or @lots[other] == (old @lots)[other] }
  claim @vacancies() == old @vacancies() - 1
  claim every wish: Wish {
    @standing(wish) == (old self).standing(wish) + if tile == :building(wish) { 1 } else { 0 }
  }

  // The boundaries stay where they were, unless moving them has improved the balance.
  claim @map == old @map
    or imbalance(@map.owners, @census()) < imbalance((old @map).owners, @census())

  // They never make the largest ward larger, or the smallest smaller.
  claim balance.is_no_more_extreme((old @map).owners, @map.owners, @census())

  // They depend on nothing but the old boundaries, and how many people live on each plot.
  claim @map == clerk.tidy(old @map, @census(), powers: @edition.powers).map
  claim @edition == old @edition

  // No house on a border is left where moving it would help.
  claim borders.are_settled(@map, @census())

  // The amendments are an exact account of what has changed on the map.
  claim clerk.are_true_minutes(result, old @map, @map, @census())

  @lots[plot] = :built(tile)
  ruling = clerk.tidy(@map, @census(), powers: @edition.powers)
  @map = ruling.map
  ruling.amendments
}

pub fn Town.ward_of(self, plot: Plot) -> Ward { @map.owners[plot] }

pub fn Town.household_at(self, plot: Plot) -> read Household? {
  if @lots[plot] is :built(:house(household)) { household } else { none }
}

// A household is pleased if it lives next door to the building that it wished for.
pub fn Town.is_pleased(self, plot: Plot) -> Bool {
  claim result
    == (@lots[plot] is :built(:house(family)) and any next in neighbors(plot) {
      @lots[next] is :built(:building(built)) and built == family.wish
    })

  household = @household_at(plot) else return false
  neighbors(plot).any(next => @lots[next] == :built(:building(household.wish)))
}

// A household that's pleased takes in a lodger, who shares its wish.
pub fn Town.residents_at(self, plot: Plot) -> u8 {
  claim Int(result) == match @lots[plot] {
    :built(:house(family)) if @is_pleased(plot) => family.size + 1
    :built(:house(family)) => family.size
    else => 0
  }

  household = @household_at(plot) else return 0
  u8(household.size + if @is_pleased(plot) { 1 } else { 0 })
}

pub fn Town.census(self) -> Census {
  claim every plot: Plot { result[plot] == @residents_at(plot) }

  var census = [u8(0); plot_count]
  for plot in 0..plot_count { census[plot] = @residents_at(plot) }
  census
}

pub fn Town.residents(self) -> Int { plots.sum(plot => Int(@residents_at(plot))) }

pub fn Town.pleased_households(self) -> Int { plots.count(plot => @is_pleased(plot)) }
