// A saved game is only its moves, so it's changed or lost if they ever lead to another town. If a
// fingerprint here changes, keep the old rules for the games that were begun under them.
import ./island { distance, plots }

// Sums up each tile and each map of a game that's built around one plot, in each of 91 towns.
fn fingerprint(begin: fn(TownNumber) -> Ledger?) -> Int? {
  var sum = 0
  for favorite in plots {
    var played = try (try begin(TownNumber(1 + 109 * favorite))).replay()
    while played.tile_in_hand() is some(tile) {
      allowed = plots.filter(plot => played.objection_to(plot) is none)
      played.play(try allowed.min_by(plot => distance(favorite, plot)))
      facts: List<Int> = match tile {
        :house(household) => [Int(household.wish), household.size]
        :building(wish) => [Int(wish)]
      }

      for fact in facts + played.town.map.owners.map(ward => Int(ward)) {
        sum = (sum * 31 + fact) % 1_000_000_007
      }
    }
  }

  sum
}

fn saved_under(edition: Str, number: TownNumber) -> Ledger? {
  parse(json.fill(`{"commission":"markets","number":?,"powers":?}`, number, edition))
}

test "saved moves lead to the towns that they always have" {
  set_time_limit(120s)
  expect fingerprint(number => parse(`{"commission":"markets","number":` + "{number}" + `}`))
    == 8_337_831
  expect fingerprint(number => saved_under("full", number)) == 846_980_194
  expect fingerprint(number => parse(json.encode(Ledger(number, :markets)))) == 614_475_497
}
