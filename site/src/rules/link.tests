import ../helpers { each_rule_for_ties, fountain_town, saved_game, walled_off_term }

test "a link gives its game back, and gives none if it's cut short anywhere" {
  edition = each_rule_for_ties()
  text = each(
    saved_game(walled_off_term, town: 4403, edition: :handovers_only),
    saved_game([], edition: edition),
    saved_game([0], edition: edition),
    saved_game([45], edition: edition),
    saved_game(fountain_town, edition: edition),
  )
  game = ledger.parse(text) else panic("that isn't a game")
  whole = write(game)
  expect read(whole) == game
  for size in 0..whole.size { expect read(whole.first_bytes(size)) is none }
}

// Links that people have been sent have to go on working.
expect read(
  "eyJudW1iZXIiOjMsImNvbW1pc3Npb24iOiJtYXJrZXRzIiwibW92ZXMiOls0NV0sInBvd2VycyI6ImZ1bGwifQ"
) == Ledger { number: 3, commission: :markets, moves: [45], edition: :cheapest_ties }

expect read(write(Ledger { ..Ledger(1, :fountains), moves: [54, 54] })) is none
expect read(codec.base64_url(saved_game(fountain_town + [45]))) is none
