// What the town's newspaper makes of an election.
import ./rules/comparison { share_out }
import ./rules/election { Election }
import ./rules/wards { Ward }
import ./rules/wishes { Wish }
import ./words

pub fn headline(count: Election) -> Text {
  (votes, won) = (count.votes(), count.wards_won())
  if won.outright_leader() is some(leader) and votes.lead(leader) < 0 {
    return "Shock win for {leader.plural} on {share_out(100, votes).get(leader)}% of the vote"
  }

  if won == share_out(won.total(), votes) {
    return "Town gets what it voted for, to general surprise"
  }

  if Wish.all.first_where(wish => won.get(wish) >= 4) is some(leader) {
    return "Landslide for {leader.plural}"
  }

  if Wish.all.first_where(wish => won.get(wish) == 0) is some(loser) {
    return "{votes.get(loser)} votes for {loser.plural}, and not one {loser.name}"
  }

  "Something for everyone, and grumbling all round"
}

// Says how any ties were settled.
pub fn ties(count: Election) -> List<Text> {
  tied = Ward.all.filter(ward => count.tally(ward).lead(count.winner(ward)) == 0)
  tied.map(ward => "{ward.title} was tied, and {settlement(count, ward)}.")
}

fn settlement(count: Election, ward: Ward) -> Text {
  building = count.winner(ward).name
  chooser = count.chooser(ward) else return "the treasurer found a {building} cheaper"
  "the {words.family(chooser.household)}, nearest the hall, chose a {building}"
}
