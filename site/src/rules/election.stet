// Counting the votes. Every resident has one, and casts it for their wish in their own ward.
import ./balance { Census, population }
import ./island { Plot, plots }
import ./town { Town }
import ./wards { Ward }
import ./wishes { Tally, Wish }

pub data Election { tallies: List<Tally> } where tallies.size == Ward.all.size

// How the town would vote if it voted now.
pub fn hold(town: Town) -> Election {
  // The votes add up to the residents, in each ward and in the whole town.
  claim every ward: Ward {
    result.tally(ward).total() == population(town.map.owners, town.census(), ward)
  }

  claim result.votes().total() == town.residents()

  // Wherever the boundaries run, no wish loses a vote or gains one.
  claim result.votes() == wishes_of(town)

  election = Election { tallies: Ward.all.map(ward => count_ward(town, ward)) }
  prove every ward: Ward { election.tally(ward) == count_ward(town, ward) }
  proof wards_share_the_votes(town, plots, :park)
  proof wards_share_the_votes(town, plots, :market)
  proof wards_share_the_votes(town, plots, :fountain)
  prove election.votes() == wishes_of(town)
  election
}

fn count_ward(town: Town, ward: Ward) -> Tally {
  claim result.total() == population(town.map.owners, town.census(), ward)
  claim result == Tally.by(wish => ward_votes(town, plots, ward, wish))

  proof everyone_votes_once(town, town.census(), plots, ward)
  Tally.by(wish => ward_votes(town, plots, ward, wish))
}

// How many residents wish for each building, with no regard to wards.
pub fn wishes_of(town: Town) -> Tally {
  claim result.total() == town.residents()
  claim result == Tally.by(wish => supporters(town, plots, wish))

  Tally.by(wish => supporters(town, plots, wish))
}

fn ward_votes(town: Town, land: [Plot], ward: Ward, wish: Wish) -> Int {
  land.sum(plot => if town.ward_of(plot) == ward { votes_at(town, plot, wish) } else { 0 })
}

fn supporters(town: Town, land: [Plot], wish: Wish) -> Int {
  land.sum(plot => votes_at(town, plot, wish))
}

fn votes_at(town: Town, plot: Plot, wish: Wish) -> Int {
  if town.household_at(plot)?.wish == wish { town.residents_at(plot) } else { 0 }
}

proof fn everyone_votes_once(town: Town, census: Census, land: [Plot], ward: Ward) {
  require every plot: Plot { census[plot] == town.residents_at(plot) }
  claim Wish.all.sum(wish => ward_votes(town, land, ward, wish))
    == land.sum(plot => if town.map.owners[plot] == ward { Int(census[plot]) } else { 0 })

  if land.size > 0 { everyone_votes_once(town, census, land[1..], ward) }
}

proof fn wards_share_the_votes(town: Town, land: [Plot], wish: Wish) {
  claim Ward.all.sum(ward => ward_votes(town, land, ward, wish)) == supporters(town, land, wish)

  if land.size > 0 { wards_share_the_votes(town, land[1..], wish) }
}

pub fn Election.tally(self, ward: Ward) -> Tally { @tallies[Int(ward)] }

pub fn Election.winner(self, ward: Ward) -> Wish { @tally(ward).winner() }

pub fn Election.votes(self) -> Tally {
  Tally.by(wish => Ward.all.sum(ward => @tally(ward).get(wish)))
}

pub fn Election.wards_won(self) -> Tally {
  claim result.total() == 5

  Tally.by(wish => @tallies.count(tally => tally.winner() == wish))
}
