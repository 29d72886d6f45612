import test_tabs { css, open_tab, wait }
import ./helpers {
  each_rule_for_ties, everything_saved, finished_town, first_term, fountain_town, label_of, leaders,
  look_at, my_towns, open_saved_game, open_town, play, read_the_news, saved_moves, start_town,
  tied_term, town_shown, walled_off_term, ward_sizes, winners,
}

with test_tabs

test "an earlier move shows the town as it was, and a reload returns to today" {
  tab = open_saved_game(fountain_town, edition: each_rule_for_ties())
  look_at(tab, 12)
  expect tab.is_visible("Looking back: move 12 of 60") and ward_sizes(tab) == "7 10 8 5 7"
  expect tab.texts(css(".goals .note"))[2] == "2 of 28" and tab.is_visible("Conger’s park")
  expect [1, 2, 3, 4].map(number => tab.is_enabled("Results of election {number}"))
    == [true, false, false, false]

  look_at(tab, 40)
  expect tab.texts(css(".on-course .aim")) == ["Put fountains in the lead"]
  tab.reload()
  expect ward_sizes(tab) == "28 30 28 26 28" and tab.count(css(".goals .met")) == 3
  expect tab.is_visible("Today: move 60 of 60") and not tab.is_visible("Back to today")
}

test "nothing can be tried, built or undone at an earlier move" {
  tab = open_saved_game(fountain_town[..each(13, 60)], edition: each_rule_for_ties())
  look_at(tab, 12)
  (town, saved) = (town_shown(tab), everything_saved(tab))
  tab.hover(css("#plot-89"))
  expect label_of(tab, 89) == "Vacant plot 90, in Conger" and tab.count(css(".planned")) == 0
  play(tab, [89])
  tab.press("ctrl+z")
  expect tab.is_disabled("Undo") and town_shown(tab) == town and everything_saved(tab) == saved
  tab.click("Back to today")
  expect tab.is_enabled("Undo") and label_of(tab, 89).starts_with("A park")
}

test "every move that's looked back at shows what it did when it was played" {
  set_time_limit(120s)
  tab = open_tab("/")
  tab.set_frame_rate(4)
  var seen: List<List<Text>> = [town_shown(tab)]
  for move, plot in fountain_town {
    play(tab, [plot])
    if move % 15 == 9 or move == 59 { read_the_news(tab) }
    seen.push(town_shown(tab))
  }

  for move, town in seen {
    look_at(tab, move)
    expect town_shown(tab) == town
  }
}

test "a newspaper leads to its election's map, and Watch runs from there to the end" {
  set_time_limit(120s)
  tab = open_saved_game(fountain_town, edition: each_rule_for_ties())
  tab.set_frame_rate(4)
  saved = everything_saved(tab)
  tab.click("Results of election 2")
  tab.click("See the map")
  expect tab.is_visible("Looking back: move 25 of 60") and ward_sizes(tab) == "11 14 14 16 15"

  tab.click("Watch")
  wait(250ms)
  for move in 25..60 {
    expect tab.is_visible("Looking back: move {move} of 60") and tab.count(css("dialog")) == 0
    wait(500ms)
  }

  wait(2s)
  expect tab.is_visible("Today: move 60 of 60") and tab.is_visible("Watch")
  expect tab.count(css("dialog")) == 0 and everything_saved(tab) == saved
}

test "Watch starts from the beginning at the latest move, and can be paused" {
  tab = open_saved_game(first_term)
  tab.click("Watch")
  expect tab.is_visible("Looking back: move 0 of 10")
  wait(1200ms)
  if each(true, false) {
    tab.click("Pause")
  } else {
    look_at(tab, 1)
    look_at(tab, 2)
  }

  wait(2s)
  expect tab.is_visible("Looking back: move 2 of 10") and tab.is_visible("Watch")
}

test "a newspaper that's on its way doesn't open over an earlier move" {
  tab = open_saved_game(first_term[..9])
  play(tab, first_term[9..])
  if each(true, false) { tab.click("Watch") } else { look_at(tab, 3) }
  wait(2s)
  expect tab.count(css("dialog")) == 0
}

test "the keyboard goes along the timeline, which grows with the game" {
  tab = open_tab("/")
  expect tab.is_disabled("Watch") and tab.is_visible("Today: move 0 of 0")
  play(tab, first_term[..3])
  tab.press_in("Move", "left")
  expect tab.is_visible("Looking back: move 2 of 3")
  tab.press("home")
  expect tab.is_visible("Looking back: move 0 of 3")
  tab.press("end")
  play(tab, first_term[3..4])
  expect tab.is_visible("Today: move 4 of 4") and tab.value("Move") == "4"
}

test "playing on from an earlier move can change an election, and the original is kept" {
  set_time_limit(120s)
  tab = open_saved_game(fountain_town, edition: each_rule_for_ties())
  look_at(tab, 24)
  tab.click("Play on from here")
  play(tab, [71])
  wait(1s)
  expect winners(tab) == "market, park, park, market, fountain"
  tab.click("Back to town")
  expect ward_sizes(tab) == "14 13 14 14 15"
  expect my_towns(tab) == ["Much Wriggling, town 1 / The Fountain Plot / 25 moves", finished_town]

  open_town(tab, "3 rosettes")
  tab.click("Results of election 2")
  expect winners(tab) == "fountain, park, park, fountain, fountain"
}

test "playing on while watching copies the move that's showing, and stops there" {
  tab = open_saved_game(first_term)
  tab.click("Watch")
  wait(1200ms)
  tab.click("Play on from here")
  wait(2s)
  expect tab.is_visible("Today: move 2 of 2") and saved_moves(tab) == [first_term[..2], first_term]
}

test "a copy keeps the clerk that its game was begun with, and a new game has today's" {
  tab = open_saved_game(walled_off_term, town: 4403, edition: :handovers_only)
  expect my_towns(tab) == ["Nether Fidget, town 4403 / The Fountain Plot / 10 moves"]
  expect ward_sizes(tab) == "2 9 7 9 8"
  look_at(tab, 9)
  tab.click("Play on from here")
  play(tab, [63])
  tab.reload()
  expect ward_sizes(tab) == "2 9 7 9 8" and saved_moves(tab).size == 2

  start_town(tab, 4403)
  play(tab, saved_moves(tab)[1])
  expect ward_sizes(tab) == "8 7 7 6 7"
}

test "a copy keeps its game's rule for ties, and a new game has today's" {
  tab = open_saved_game(tied_term, edition: :cheapest_ties)
  look_at(tab, 9)
  tab.click("Play on from here")
  play(tab, tied_term[9..])
  tab.reload()
  expect leaders(tab) == "markets parks parks parks parks" and tab.is_visible("Adder’s market")

  start_town(tab, 1)
  play(tab, tied_term)
  tab.reload()
  expect leaders(tab) == "fountains parks parks markets parks"
  expect tab.is_visible("Adder’s fountain")
}
