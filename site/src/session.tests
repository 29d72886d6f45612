import test_tabs { css, open_tab }
import ./helpers {
  each_rule_for_ties, first_term, fountain_town, open_saved_game, play, saved_moves,
}

with test_tabs

test "a game is still there after a reload, and can be undone to its start" {
  tab = open_tab("/")
  start = tab.texts(css("main"))
  play(tab, first_term[..3])
  expect saved_moves(tab) == [first_term[..3]]
  played = tab.texts(css("main"))
  tab.reload()
  expect tab.texts(css("main")) == played and played != start
  for _ in 0..3 { tab.click("Undo") }
  expect tab.texts(css("main")) == start and tab.is_disabled("Undo")
}

test "no button in a dialog loses a move for good" {
  set_time_limit(120s)
  opener = each("New town", "How to play", "Results of election 1", "Read the final report")
  tab = open_saved_game(fountain_town, edition: each_rule_for_ties())
  tab.click(opener)
  for label in tab.texts(css("dialog button")).filter(text => not text.is_empty()) {
    tab.store(:local, "game.open", "game")
    tab.reload()
    tab.click(opener)
    tab.click(css("dialog button", text: label))
    expect (label, saved_moves(tab).last()?.size) == (label, 60)
  }
}
