import test_tabs { css, open_blank_tab, open_tab }
import ./helpers {
  each_rule_for_ties, first_term, fountain_town, open_saved_game, play, saved_game, saved_moves,
}
import ./rules/entry { Entry }

with test_tabs

test "a game is still there after a reload, and can be undone to its start" {
  tab = open_tab("/")
  start = tab.texts(css("main"))
  play(tab, first_term[..3])
  expect saved_moves(tab) == [first_term[..3]]
  played = tab.texts(css("main"))
  tab.reload()
  expect tab.texts(css("main")) == played and played != start
  for _ in 0..3 { tab.click("Undo") }
  expect tab.texts(css("main")) == start and tab.is_disabled("Undo")
}

test "no button in a dialog loses a move for good" {
  set_time_limit(120s)
  opener = each("New town", "How to play", "Results of election 1", "Read the final report")
  tab = open_saved_game(fountain_town, edition: each_rule_for_ties())
  tab.click(opener)
  for label in tab.texts(css("dialog button")).filter(text => not text.is_empty()) {
    tab.store(:local, "game.open", "game")
    tab.reload()
    tab.click(opener)
    tab.click(css("dialog button", text: label))
    expect (label, saved_moves(tab).last()?.size) == (label, 60)
  }
}

const unreadable = "Your saved game couldn’t be read, so this is a new one."

test "a saved game that breaks the rules gives way to a new one, and the player is told" {
  tab = open_saved_game([45, 45])
  expect tab.is_visible("Election 1 of 4 in 10 turns") and tab.is_visible(unreadable)
  play(tab, [44])
  expect saved_moves(tab) == [[44]] and tab.stored(:local, "game") == saved_game([45, 45])
}

test "whatever is saved, the player is either shown that game or told that it's unreadable" {
  good = saved_game([45])
  text = each(
    good,
    good.first_bytes(30),
    saved_game([45], town: 0),
    saved_game([45], commission: "zoos"),
    saved_game([2]),
  )
  tab = open_tab("/")
  expect not tab.is_visible(unreadable)
  tab.store(:local, "game", text)
  if each(true, false) { tab.reload() }
  expect tab.is_visible("Election 1 of 4 in 9 turns") != tab.is_visible(unreadable)
}

test "a game that was taken on trust is reported if it turns out to break the rules" {
  broken = Entry(Ledger { ..Ledger(1, :markets), moves: [45, 45] }, 1).text()
  tab = open_blank_tab()
  tab.store(:local, "game/broken", broken)
  tab.visit("/")
  expect tab.is_visible(unreadable)
  play(tab, [44])
  expect tab.is_visible("Today: move 1 of 1") and tab.stored(:local, "game/broken") == broken
}
