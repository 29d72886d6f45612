// Counting the votes. Every resident has one, and casts it for their wish in their own ward.
import ./balance { Census, population }
import ./island { Plot, distance, plots }
import ./town { Household, Town }
import ./wards { Ward }
import ./wishes { Tally, Wish }

// The household that settles a ward's tie.
pub data Chooser { plot: Plot, household: Household }

pub data Election { tallies: List<Tally>, choosers: List<Chooser?> }
  where tallies.size == Ward.all.size and choosers.size == Ward.all.size

// The people who live in this ward and have this wish.
pub spec fn voters(town: Town, ward: Ward, wish: Wish) -> Int {
  opaque
  canvass(town, plots, ward, wish)
}

// Finds those on this land by going from door to door.
spec fn canvass(town: Town, land: [Plot], ward: Ward, wish: Wish) -> Int {
  land.sum(plot => match town.lots[plot] {
    :built(:house(household)) if household.wish == wish and town.map.owners[plot] == ward =>
      Int(town.residents_at(plot))
    else => 0
  })
}

// Whether this wish shares the most votes in the ward with another.
spec fn is_tied(town: Town, ward: Ward, wish: Wish) -> Bool {
  (every other: Wish { voters(town, ward, other) <= voters(town, ward, wish) })
    and any other: Wish {
      other != wish and voters(town, ward, other) == voters(town, ward, wish)
    }
}

// Whether one of the ward's households lives here, and wants one of the tied buildings.
spec fn could_choose(town: Town, ward: Ward, plot: Plot) -> Bool {
  town.map.owners[plot] == ward
    and town.lots[plot] is :built(:house(household))
    and is_tied(town, ward, household.wish)
}

// Whether each of the others that could choose is farther from the hall, or as far and on a
// higher-numbered plot.
spec fn is_first_to_the_hall(town: Town, ward: Ward, plot: Plot) -> Bool {
  every other: Plot {
    not could_choose(town, ward, other)
      or distance(plot, ward.hall) < distance(other, ward.hall)
      or (distance(plot, ward.hall) == distance(other, ward.hall) and plot <= other)
  }
}

// Whether the right household has the say, or nobody if there's no tie for one to settle.
spec fn has_the_say(town: Town, ward: Ward, chooser: Chooser?) -> Bool {
  opaque
  match chooser {
    some(Chooser { plot, household }) => town.edition.ties == :nearest_household
      and town.lots[plot] == :built(:house(household))
      and could_choose(town, ward, plot)
      and is_first_to_the_hall(town, ward, plot)
    none => town.edition.ties == :cheapest_building
      or every plot: Plot { not could_choose(town, ward, plot) }
  }
}

// How the town would vote if it voted now.
pub fn hold(town: Town) -> Election {
  // Each vote is counted in the voter's own ward, and for the voter's own wish.
  claim every ward: Ward {
    every wish: Wish { result.tally(ward).get(wish) == voters(town, ward, wish) }
  }

  // No ward gets a building if more of its people wanted another.
  claim every ward: Ward {
    every wish: Wish {
      voters(town, ward, wish) <= voters(town, ward, result.winner(ward))
    }
  }

  // A tie is settled by the household that's nearest the hall, of those that want a tied building.
  claim every ward: Ward { has_the_say(town, ward, result.chooser(ward)) }

  // The votes add up to the residents, in each ward and in the whole town.
  claim every ward: Ward {
    result.tally(ward).total() == population(town.map.owners, town.census(), ward)
  }

  claim result.votes().total() == town.residents()

  // Wherever the boundaries run, no wish loses a vote or gains one.
  claim result.votes() == wishes_of(town)

  tallies = Ward.all.map(ward => count_ward(town, ward))
  choosers = Ward.all.map(ward => find_chooser(town, ward, tallies[Int(ward)]))
  election = Election { tallies, choosers }
  prove every ward: Ward { election.tally(ward) == count_ward(town, ward) }
  prove every wish: Wish { election.votes().get(wish) == wishes_of(town).get(wish) }
  prove election.votes().get(:park) == wishes_of(town).get(:park)
  prove election.votes().get(:market) == wishes_of(town).get(:market)
  prove election.votes().get(:fountain) == wishes_of(town).get(:fountain)
  prove election.votes() == wishes_of(town)
  election
}

fn count_ward(town: Town, ward: Ward) -> Tally {
  claim result.total() == population(town.map.owners, town.census(), ward)
  claim every wish: Wish { result.get(wish) == voters(town, ward, wish) }

  proof votes_are_cast_at_home(town, plots, ward, :park)
  proof votes_are_cast_at_home(town, plots, ward, :market)
  proof votes_are_cast_at_home(town, plots, ward, :fountain)
  proof everyone_votes_once(town, town.census(), plots, ward)
  Tally.by(wish => ward_votes(town, plots, ward, wish))
}

fn find_chooser(town: Town, ward: Ward, tally: Tally) -> Chooser? {
  proved require every wish: Wish { tally.get(wish) == voters(town, ward, wish) }
  claim has_the_say(town, ward, result)
  claim if result is some(chooser) {
    every wish: Wish { tally.get(wish) <= tally.get(chooser.household.wish) }
  }

  proof island.each_plot_is_listed_once()
  prove every wish: Wish { (tally.lead(wish) == 0) == is_tied(town, ward, wish) }
  if town.edition.ties == :cheapest_building { return none }

  // A wish has a lead of zero just when it shares the most votes.
  plot = try plots
    .filter(
      home => town.ward_of(home) == ward
        and town.household_at(home) is some(household)
        and tally.lead(household.wish) == 0
    )
    .min_by(home => (distance(home, ward.hall), home))
  Chooser { plot, household: try town.household_at(plot) }
}

// How many residents wish for each building, with no regard to wards.
pub fn wishes_of(town: Town) -> Tally {
  claim result.total() == town.residents()
  claim every wish: Wish {
    result.get(wish) == Ward.all.sum(ward => voters(town, ward, wish))
  }

  prove Wish.all.sum(wish => supporters(town, plots, wish)) == town.residents() by {
    everyone_has_one_wish(town, plots)
  }

  prove every wish: Wish {
    supporters(town, plots, wish) == Ward.all.sum(ward => voters(town, ward, wish))
  } by {
    wards_share_the_votes(town, plots, wish)
  }

  Tally.by(wish => supporters(town, plots, wish))
}

fn ward_votes(town: Town, land: [Plot], ward: Ward, wish: Wish) -> Int {
  land.sum(plot => if town.ward_of(plot) == ward { votes_at(town, plot, wish) } else { 0 })
}

fn supporters(town: Town, land: [Plot], wish: Wish) -> Int {
  land.sum(plot => votes_at(town, plot, wish))
}

fn votes_at(town: Town, plot: Plot, wish: Wish) -> Int {
  if town.household_at(plot)?.wish == wish { town.residents_at(plot) } else { 0 }
}

proof fn everyone_votes_once(town: Town, census: Census, land: [Plot], ward: Ward) {
  require every plot: Plot { census[plot] == town.residents_at(plot) }
  claim Wish.all.sum(wish => ward_votes(town, land, ward, wish))
    == land.sum(plot => if town.map.owners[plot] == ward { Int(census[plot]) } else { 0 })

  if land.size > 0 { everyone_votes_once(town, census, land[1..], ward) }
}

proof fn everyone_has_one_wish(town: Town, land: [Plot]) {
  claim Wish.all.sum(wish => supporters(town, land, wish))
    == land.sum(plot => Int(town.residents_at(plot)))

  if land.size > 0 { everyone_has_one_wish(town, land[1..]) }
}

proof fn votes_are_cast_at_home(town: Town, land: [Plot], ward: Ward, wish: Wish) {
  claim ward_votes(town, land, ward, wish) == canvass(town, land, ward, wish)

  if land.size > 0 { votes_are_cast_at_home(town, land[1..], ward, wish) }
}

proof fn wards_share_the_votes(town: Town, land: [Plot], wish: Wish) {
  claim Ward.all.sum(ward => canvass(town, land, ward, wish)) == supporters(town, land, wish)

  if land.size > 0 { wards_share_the_votes(town, land[1..], wish) }
}

pub fn Election.tally(self, ward: Ward) -> Tally { @tallies[Int(ward)] }

pub fn Election.chooser(self, ward: Ward) -> read Chooser? { @choosers[Int(ward)] }

pub fn Election.winner(self, ward: Ward) -> Wish {
  // If no household chooses, every other wish has fewer votes, or as many and costs more.
  claim match @chooser(ward) {
    some(chooser) => result == chooser.household.wish
    none => every wish: Wish {
      @tally(ward).get(wish) < @tally(ward).get(result)
        or (@tally(ward).get(wish) == @tally(ward).get(result) and Int(wish) >= Int(result))
    }
  }

  @chooser(ward)?.household.wish else cheapest_leader(@tally(ward))
}

// The wish that has the most votes. Of several that have as many, it's the cheapest, which is how
// the older editions settle a tie.
fn cheapest_leader(tally: Tally) -> Wish {
  claim every wish: Wish { tally.get(wish) <= tally.get(result) }
  claim every wish: Wish {
    if tally.get(wish) == tally.get(result) { Int(result) <= Int(wish) }
  }

  if tally.parks >= tally.markets and tally.parks >= tally.fountains { return :park }
  if tally.markets >= tally.fountains { :market } else { :fountain }
}

pub fn Election.votes(self) -> Tally {
  Tally.by(wish => Ward.all.sum(ward => @tally(ward).get(wish)))
}

pub fn Election.wards_won(self) -> Tally {
  claim result.total() == 5
  claim every wish: Wish {
    result.get(wish) == Ward.all.count(ward => @winner(ward) == wish)
  }

  Tally.by(wish => Ward.all.count(ward => @winner(ward) == wish))
}
