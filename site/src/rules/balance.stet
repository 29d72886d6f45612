// How evenly the residents are shared among the wards.
import ./island { Plot, plot_count, plots }
import ./wards { Owners, Ward }

// How many people live on each plot. It's all that the clerk is ever told about them.
pub type Census = [u8; plot_count]

pub fn population(owners: Owners, census: Census, ward: Ward) -> Int {
  plots.sum(plot => if owners[plot] == ward { Int(census[plot]) } else { 0 })
}

// These are in the order of `Ward.all`.
pub fn populations(owners: Owners, census: Census) -> List<Int> {
  Ward.all.map(ward => population(owners, census, ward))
}

// The sum of the squares of the wards' populations. For a given number of residents, it's smaller
// the closer the wards are to equal.
pub spec fn imbalance(owners: Owners, census: Census) -> Int {
  Ward.all.sum(ward => population(owners, census, ward) * population(owners, census, ward))
}

// Whether every ward's population is from `low` to `high`.
spec fn is_within(owners: Owners, census: Census, low: Int, high: Int) -> Bool {
  every ward: Ward { low <= population(owners, census, ward) <= high }
}

// Whether the largest ward has got no larger, and the smallest no smaller.
pub spec fn is_no_more_extreme(before: Owners, after: Owners, census: Census) -> Bool {
  every low: Int {
    every high: Int {
      if is_within(before, census, low, high) { is_within(after, census, low, high) }
    }
  }
}

// How much lower the imbalance is on the second map. It's none unless it is lower, with the largest
// ward no larger and the smallest no smaller.
pub fn improvement(before: Owners, after: Owners, census: Census) -> Int? {
  claim if result is some(gain) {
    gain > 0
      and gain == imbalance(before, census) - imbalance(after, census)
      and is_no_more_extreme(before, after, census)
  }

  (was, now) = (populations(before, census), populations(after, census))
  if now.any(size => was.all(other => size < other) or was.all(other => size > other)) {
    return none
  }

  gain = was.sum(size => size * size) - now.sum(size => size * size)
  if gain > 0 { gain } else { none }
}

// Whether the only difference is that some plots have gone from one ward to the other.
pub spec fn is_handover(before: Owners, after: Owners, from: Ward, to: Ward) -> Bool {
  every plot: Plot {
    after[plot] == before[plot] or (before[plot] == from and after[plot] == to)
  }
}

// Whether `from` has lost some people, but too few to leave it as small as `to` was.
pub spec fn narrows_the_gap(
  before: Owners,
  after: Owners,
  census: Census,
  from: Ward,
  to: Ward,
) -> Bool {
  population(before, census, to)
    < population(after, census, from)
    < population(before, census, from)
}

// Whether the plots that have gone to `to` are just those of this land that `from` had.
pub spec fn is_handed_over(
  before: Owners,
  after: Owners,
  land: [Plot],
  from: Ward,
  to: Ward,
) -> Bool {
  every plot: Plot {
    after[plot] == if land.has(plot) and before[plot] == from { to } else { before[plot] }
  }
}

// Gives `to` whichever of these plots belong to `from`.
pub fn hand_over(owners: Owners, land: [Plot], from: Ward, to: Ward) -> Owners {
  claim is_handover(owners, result, from, to)
  claim is_handed_over(owners, result, land, from, to)

  var changed = owners
  for plot in land {
    if owners[plot] == from { changed[plot] = to }
  }

  changed
}

// The plots that are in different wards on the two maps.
pub fn changed_land(before: Owners, after: Owners) -> List<Plot> {
  claim every plot: Plot { result.has(plot) == (after[plot] != before[plot]) }
  claim result.all_distinct(plot => plot)

  proof island.each_plot_is_listed_once()
  plots.filter(plot => after[plot] != before[plot])
}

// Whoever leaves one ward joins the other, and the rest keep their people.
pub proof fn people_follow_land(
  before: Owners,
  after: Owners,
  census: Census,
  from: Ward,
  to: Ward,
) {
  require from != to and is_handover(before, after, from, to)
  claim population(after, census, from) + population(after, census, to)
    == population(before, census, from) + population(before, census, to)
  claim every ward: Ward {
    ward == from
      or ward == to
      or population(after, census, ward) == population(before, census, ward)
  }
}

// A ward loses just the people who live on the land that it gives up.
pub proof fn land_carries_its_people(
  before: Owners,
  after: Owners,
  census: Census,
  from: Ward,
  to: Ward,
  land: [Plot],
) {
  require is_handover(before, after, from, to)
  claim land.filter(plot => after[plot] != before[plot]).sum(plot => Int(census[plot]))
    == land.sum(plot => if before[plot] == from { Int(census[plot]) } else { 0 })
      - land.sum(plot => if after[plot] == from { Int(census[plot]) } else { 0 })

  if land.size > 0 {
    land_carries_its_people(before, after, census, from, to, land[1..])
  }
}

// Bringing two wards closer to equal does the same for the whole town.
pub proof fn evening_two_wards_helps(
  before: Owners,
  after: Owners,
  census: Census,
  from: Ward,
  to: Ward,
) {
  require is_handover(before, after, from, to)
  require narrows_the_gap(before, after, census, from, to)
  claim imbalance(after, census) < imbalance(before, census)
  claim is_no_more_extreme(before, after, census)

  people_follow_land(before, after, census, from, to)
}
