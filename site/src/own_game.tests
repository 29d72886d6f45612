// What other tabs do to a game is tested in tabs.tests.
import test_tabs { open_blank_tab, open_tab }
import ./helpers { open_saved_game, play, saved_game, saved_moves }
import ./rules/entry { Entry }

with test_tabs

const unreadable = "Your saved game couldn’t be read, so this is a new one."

test "a saved game that breaks the rules gives way to a new one, and the player is told" {
  tab = open_saved_game([45, 45])
  expect tab.is_visible("Election 1 of 4 in 10 turns") and tab.is_visible(unreadable)
  play(tab, [44])
  expect saved_moves(tab) == [[44]] and tab.stored(:local, "game") == saved_game([45, 45])
}

test "whatever is saved, the player is either shown that game or told that it's unreadable" {
  good = saved_game([45])
  text = each(
    good,
    good.first_bytes(30),
    saved_game([45], town: 0),
    saved_game([45], commission: "zoos"),
    saved_game([2]),
  )
  tab = open_tab("/")
  expect not tab.is_visible(unreadable)
  tab.store(:local, "game", text)
  if each(true, false) { tab.reload() }
  expect tab.is_visible("Election 1 of 4 in 9 turns") != tab.is_visible(unreadable)
}

test "a game that was taken on trust is reported if it turns out to break the rules" {
  broken = Entry(Ledger { ..Ledger(1, :markets), moves: [45, 45] }, 1).text()
  tab = open_blank_tab()
  tab.store(:local, "game/broken", broken)
  tab.visit("/")
  expect tab.is_visible(unreadable)
  play(tab, [44])
  expect tab.is_visible("Today: move 1 of 1") and tab.stored(:local, "game/broken") == broken
}
