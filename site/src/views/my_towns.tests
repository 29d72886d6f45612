import test_tabs { css, in_row, open_tab }
import ../helpers {
  answer, delete_town, each_rule_for_ties, everything_saved, finished_town, first_term,
  fountain_town, my_towns, open_saved_game, open_town, play, press_delete, saved_game, saved_moves,
  start_town, third_town, ward_sizes,
}

with test_tabs

test "the list is empty until there's a game" {
  tab = open_tab("/")
  tab.click("My towns")
  expect tab.is_visible("Your town will be here from its first move.")
}

test "games are listed by their latest change, and can be opened and deleted" {
  set_time_limit(120s)
  tab = open_saved_game(fountain_town, edition: each_rule_for_ties())
  start_town(tab, 2)
  start_town(tab, 3)
  play(tab, [45])
  expect my_towns(tab) == [third_town, finished_town]

  open_town(tab, "Much Wriggling, town 1")
  expect tab.count(css("dialog")) == 0
  tab.reload()
  expect ward_sizes(tab) == "28 30 28 26 28" and my_towns(tab) == [third_town, finished_town]

  press_delete(tab, "Upper Fidget, town 3")
  expect tab.count(in_row("Much Wriggling, town 1", "Delete")) == 0
  answer(tab, "Cancel")
  tab.click("Back to town")
  expect my_towns(tab) == [third_town, finished_town]
  delete_town(tab, "Upper Fidget, town 3")
  expect my_towns(tab) == [finished_town]
  tab.reload()
  expect my_towns(tab) == [finished_town]
}

test "Delete names the game that it asks about" {
  tab = open_tab("/")
  start_town(tab, 3)
  play(tab, [45])
  start_town(tab, 7)
  press_delete(tab, "Upper Fidget, town 3")
  expect tab.is_visible("Delete Upper Fidget, town 3?")
  expect tab.is_visible("The Fountain Plot, 1 move. It can’t be brought back.")
}

test "a game that's opened can be continued, and the empty one that's left goes" {
  tab = open_saved_game([45])
  start_town(tab, 3)
  play(tab, [45])
  start_town(tab, 2)
  open_town(tab, "Much Wriggling, town 1")
  play(tab, [44])
  expect my_towns(tab) == ["Much Wriggling, town 1 / The Fountain Plot / 2 moves", third_town]
}

test "an unreadable game is listed until it's deleted, and spoils no other" {
  damaged = each(saved_game([45, 45]), saved_game([45]).first_bytes(30))
  tab = open_saved_game(first_term[..2])
  start_town(tab, 3)
  play(tab, [45])
  tab.store(:local, "game", damaged)
  tab.reload()
  expect my_towns(tab) == [third_town, "A game that can’t be read /  / "]
  play(tab, [44])
  expect tab.stored(:local, "game") == damaged

  delete_town(tab, "A game that can’t be read")
  expect tab.stored(:local, "game") is none and saved_moves(tab) == [[45, 44]]
}

test "an unreadable game can be deleted even if it was the last one opened" {
  tab = open_saved_game([45, 45])
  delete_town(tab, "A game that can’t be read")
  expect everything_saved(tab).is_empty()
}
