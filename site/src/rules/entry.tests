import ../helpers { each_rule_for_ties, fountain_town, saved_game }
import ./editions { Edition }

fn game_of(moves: [Int], edition: Edition, commission: Str = "fountains") -> Ledger {
  ledger.parse(saved_game(moves, commission: commission, edition: edition))
    else panic("that isn't a game")
}

test "a game has rosettes only once it's finished" {
  edition = each_rule_for_ties()
  expect Entry(game_of(fountain_town[..59], edition), 1).rosettes is none
  expect Entry(game_of(fountain_town, edition), 1).rosettes == 3
  expect Entry(game_of(fountain_town, edition, commission: "markets"), 1).rosettes == 1
  expect Entry(game_of(fountain_town, edition, commission: "fairness"), 1).rosettes == 0
}

test "an entry reads back, and the page that kept one game can read it too" {
  written = Entry(game_of(fountain_town[..each(0, 12, 60)], each_rule_for_ties()), 7)
  expect parse(written.text()) == written and ledger.parse(written.text()) == written.ledger
}

test "a game that was saved before the archive is the oldest, and keeps its clerk" {
  text = saved_game(fountain_town, edition: :cheapest_ties)
  expect parse(text) == Entry(game_of(fountain_town, :cheapest_ties), 0)
  expect parse(`{"number":3,"commission":"markets"}`)?.ledger.edition == :handovers_only
}

test "an entry that has been altered is replayed" {
  text = Entry(game_of(fountain_town, each_rule_for_ties()), 7).text()
  expect parse(text.replace("[54,44,", "[54,54,")) is none
  expect parse(text.replace(`"rosettes":3`, `"rosettes":1`))?.rosettes == 3
  for size in 0..text.size { expect parse(text.first_bytes(size)) is none }
}

// This is what the page wrote before there were editions.
test "an entry that has been saved keeps its seal, and so its place in line" {
  text = `{"number":1,"commission":"fountains","moves":[54,89,86,19,9,50,70,55,56,41],`
    + `"powers":"full","changed":7,"seal":3201000152}`
  expect parse(text)?.changed == 7 and parse(text)?.text() == text
}
