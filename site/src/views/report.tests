import test_tabs { BrowserTab, css, open_tab, wait }
import ../helpers {
  each_rule_for_ties, fountain_town, my_towns, open_saved_game, play, read_the_news, saved_game,
  saved_moves,
}
import ../rules/editions { Edition }
import ../rules/ledger { Ledger }
import ../rules/wishes { Wish }

with test_tabs

// Whole games in town 1, a term to a line, that win the other two commissions.
const market_forces: List<Int> = [
  24, 44, 60, 35, 32, 53, 59, 17, 79, 81, 25, 49, 58, 73, 52,
  55, 70, 26, 74, 21, 16, 34, 63, 51, 39, 10, 19, 83, 43, 14,
  0, 3, 62, 46, 76, 4, 68, 1, 87, 13, 36, 45, 69, 65, 41,
  37, 9, 22, 56, 28, 57, 66, 20, 18, 15, 86, 5, 90, 54, 61,
]

const honest_town: List<Int> = [
  14, 0, 53, 56, 22, 63, 59, 38, 77, 55, 7, 48, 66, 64, 52,
  15, 57, 75, 61, 6, 68, 37, 1, 73, 51, 10, 69, 88, 35, 32,
  9, 58, 45, 33, 62, 74, 87, 43, 60, 41, 24, 19, 83, 79, 21,
  81, 16, 86, 31, 26, 44, 76, 13, 20, 23, 17, 11, 90, 65, 40,
]

fn finish_game(moves: [Int], commission: Str, edition: Edition = editions.latest) -> BrowserTab {
  tab = open_saved_game(moves[..59], commission: commission, edition: edition)
  expect tab.is_visible("This is the last move.") and tab.is_visible("The last election is over")
  play(tab, moves[59..])
  wait(1s)
  tab
}

// These two count the parks, the markets and the fountains, in that order.
fn buildings_in(tab: BrowserTab, place: Str) -> List<Int> {
  Wish.all.map(wish => tab.count(css("{place} .building.wish-{wish.name}")))
}

fn residents_on_map(tab: BrowserTab) -> List<Int> {
  Wish.all.map(
    wish => tab.texts(css(".lots .house.wish-{wish.name}"))
      .sum(size => size.to_int() else panic("a house has no number"))
  )
}

test "careful placement fills the town with fountains, and earns three rosettes" {
  // At the hall, fountains win one of the first election's ties.
  (edition, parks, fountains) = each((Edition.hall_ties, 8, 12), (Edition.cheapest_ties, 9, 11))
  tab = finish_game(fountain_town, "fountains", edition: edition)
  expect tab.is_visible("Three rosettes! They’re measuring you for a statue.")
  expect tab.texts(css("dialog .goals .note"))
    == ["{fountains - parks} ahead", "{fountains} of 11", "30 of 28"]

  // The report agrees with what stands on the map.
  expect tab.count(css(".lots .heart")) == 30
  for place in [".lots", "dialog .got"] { expect buildings_in(tab, place) == [parks, 0, fountains] }

  residents = residents_on_map(tab)
  expect residents.sum() == 110 + 30 and residents[2] < residents[0]
  expect tab.texts(css("dialog .wanted .note")) == ["If all 140 residents had an equal share"]
}

// These moves are allowed only if the clerk never redraws.
const before_redrawing: List<Int> = [
  53, 62, 31, 57, 63, 73, 51, 32, 33, 74, 15, 48, 75, 54, 52,
  16, 37, 38, 66, 43, 58, 49, 24, 41, 65, 25, 44, 82, 81, 40,
  23, 13, 88, 14, 89, 28, 21, 61, 59, 83, 10, 26, 77, 79, 6,
  76, 27, 69, 9, 1, 36, 68, 7, 39, 17, 3, 46, 60, 70,
]

test "a game that was saved before the clerk could redraw ends as it would have" {
  tab = open_tab("/")
  tab.store(:local, "game", saved_game(before_redrawing, edition: :handovers_only))
  play(tab, [0])
  tab.reload()
  expect tab.texts(css(".goals .note")) == ["7 ahead", "12 of 11", "31 of 28"]
  expect buildings_in(tab, ".lots") == [5, 3, 12]

  tab.click("Read the final report")
  tab.click("Play it again")
  key = tab.stored(:local, "game.open") else panic("no game is open")
  expect ledger.parse(tab.stored(:local, key) else "") == Ledger(1, :fountains)
}

test "all three rosettes of Market Forces can be won" {
  tab = finish_game(market_forces, "markets", edition: each_rule_for_ties())
  expect tab.is_visible("Three rosettes! They’re measuring you for a statue.")
  expect tab.texts(css("dialog .goals .note")) == ["9 ahead", "14 of 13", "35 of 30"]
  expect buildings_in(tab, ".lots") == [5, 14, 1] and tab.count(css(".lots .heart")) == 35
}

test "all three rosettes of An Honest Town can be won" {
  tab = finish_game(honest_town, "fairness", edition: each_rule_for_ties())
  expect tab.is_visible("Three rosettes! They’re measuring you for a statue.")
  expect tab.texts(css("dialog .goals .note")) == ["0 off", "0 off", "44 of 38"]
  expect tab.count(css(".lots .heart")) == 44

  // Their exact shares of 20 buildings are 8.44, 6.49 and 5.06.
  expect residents_on_map(tab) == [65, 50, 39]
  for place in [".lots", "dialog .got", "dialog .wanted"] {
    expect buildings_in(tab, place) == [8, 7, 5]
  }
}

test "a town that's one household short has two rosettes, in its report and in My towns" {
  moves = fountain_town[..52] + [66, 26, 3, 0, 12, 60, 87, 21]
  tab = finish_game(moves, "fountains")
  expect tab.is_visible("Two rosettes. There’s talk of a plaque.")
  expect tab.texts(css("dialog .goals .note")) == ["4 ahead", "12 of 11", "27 of 28"]
  tab.click("Back to town")
  expect my_towns(tab) == ["Much Wriggling, town 1 / The Fountain Plot / 2 rosettes"]
}

test "the town of fountains pleases just enough households for one rosette of Market Forces" {
  tab = finish_game(fountain_town, "markets")
  expect tab.is_visible("One rosette, and a polite letter.")
  expect tab.texts(css("dialog .goals .note")) == ["12 behind", "0 of 13", "30 of 30"]
  tab.click("Back to town")
  expect my_towns(tab) == ["Much Wriggling, town 1 / Market Forces / 1 rosette"]
}

test "the town of fountains earns an honest mayor nothing" {
  (edition, off) = each((Edition.hall_ties, "6 off"), (Edition.cheapest_ties, "5 off"))
  tab = finish_game(fountain_town, "fairness", edition: edition)
  expect tab.is_visible("No rosettes. The wards wriggled free.")
  expect tab.count(css("dialog .met")) == 0
  expect tab.texts(css("dialog .goals .note")) == [off, off, "30 of 38"]
}

test "a finished town takes no more tiles, and can be played again from its report" {
  tab = finish_game(fountain_town, "fountains", edition: each_rule_for_ties())
  read_the_news(tab)
  play(tab, [45])
  expect tab.is_visible("The town is finished.")
  tab.click("Read the final report")
  tab.click("Play it again")
  expect tab.count(css("dialog")) == 0 and tab.is_visible("The Fairweathers")
}

test "a finished town that's played again is kept" {
  tab = finish_game(fountain_town, "fountains", edition: each_rule_for_ties())
  tab.click("Play it again")
  tab.reload()
  expect tab.is_visible("The Fairweathers") and saved_moves(tab) == [[], fountain_town]
}
