import test_tabs { css, open_blank_tab, open_tab }
import ./helpers {
  each_rule_for_ties, first_term, fountain_town, leaders, my_towns, open_saved_game, play,
  saved_game, saved_moves, start_town,
}
import ./rules/entry { Entry }
import ./rules/ledger

with test_tabs

test "200 finished games are all kept and listed, and the open one can be played" {
  set_time_limit(240s)
  finished = ledger.parse(saved_game(fountain_town, edition: each_rule_for_ties()))
    else panic("that isn't a game")
  tab = open_blank_tab()
  for number in 1..=200 {
    tab.store(:local, "game/{number}", Entry(finished, number).text())
  }

  tab.visit("/")
  tab.click("Undo")
  tab.click("My towns")
  expect tab.is_visible("1–25 of 200") and tab.texts(css(".my-towns td"))[2] == "59 moves"
  tab.click(css(".my-towns nav button", text: "8"))
  expect tab.is_visible("176–200 of 200") and tab.count(css("td", text: "3 rosettes")) == 25
}

test "of two games that earlier pages saved, the later one shows, and each keeps its rule for ties" {
  game = `{"number":1,"commission":"fountains","moves":[54,89,86,19,9,50,70,55,56,41],`
  (earlier_key, later_key) = each(("game/a", "game/b"), ("game/b", "game/a"))
  tab = open_blank_tab()
  tab.store(:local, earlier_key, game + `"powers":"full","changed":7,"seal":3201000152}`)
  tab.store(:local, later_key, game + `"powers":"hall_ties","changed":11,"seal":2927492313}`)
  tab.visit("/")
  expect leaders(tab) == "fountains parks parks markets parks"
  row = "Much Wriggling, town 1 / The Fountain Plot / 10 moves"
  expect my_towns(tab) == [row, row]
  tab.click("My towns")
  tab.click(css(".my-towns tbody tr:nth-child(2) button", text: "Open"))
  expect leaders(tab) == "markets parks parks parks parks"
}

const unsaved = "This browser won’t save, so your latest changes will go when the tab closes."

test "the game goes on when the browser has no room to save it, and the player is told" {
  tab = open_tab("/")
  expect not tab.is_visible(unsaved)
  tab.set_storage_full(true)
  play(tab, [45, 44])
  expect tab.is_visible("Election 1 of 4 in 8 turns") and tab.is_visible(unsaved)
}

test "moves that couldn't be saved aren't taken for another tab's, and are saved once there's room" {
  tab = open_saved_game(first_term[..1])
  tab.set_storage_full(true)
  play(tab, first_term[1..3])
  tab.set_storage_full(false)
  play(tab, first_term[3..4])
  expect saved_moves(tab) == [first_term[..4]]
}

test "a game that's left before it could be saved is saved once there's room" {
  tab = open_saved_game([45])
  tab.set_storage_full(true)
  play(tab, [44])
  start_town(tab, 77)
  tab.set_storage_full(false)
  play(tab, [46])
  expect not tab.is_visible(unsaved) and saved_moves(tab) == [[46], [45, 44]]
  tab.reload()
  expect tab.texts(css(".calendar p")) == ["Nether Dither", "Election 1 of 4 in 9 turns"]
}

test "what's saved stops growing, however many empty towns are left" {
  set_time_limit(120s)
  tab = open_tab("/")
  tab.set_frame_rate(4)
  sizes = [105, 5].map(count => {
    for _ in 0..count { start_town(tab, 7) }
    (tab.stored_keys(:local).size, tab.stored(:local, "game.removed")?.size)
  })

  expect sizes[0] == sizes[1] and sizes[0].0 == 3
}
