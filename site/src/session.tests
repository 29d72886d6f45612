import test_tabs { css, open_tab }
import ./helpers { first_term, label_of, open_saved_game, play, saved_game }

with test_tabs

test "a game is still there after a reload, and can be undone to its start" {
  tab = open_tab("/")
  start = tab.texts(css("main"))
  play(tab, first_term[..3])
  played = tab.texts(css("main"))
  tab.reload()
  expect tab.texts(css("main")) == played and played != start
  for _ in 0..3 { tab.click("Undo") }
  expect tab.texts(css("main")) == start and tab.is_disabled("Undo")
}

test "two tabs take turns in the same game" {
  (one, other) = (open_tab("/"), open_tab("/"))
  play(one, [45])
  play(other, [45, 44])
  expect label_of(one, 45).starts_with("The Fairweathers")
  expect label_of(one, 44).starts_with("The Cobbolds")
}

test "a tab that slept through another's moves catches up, and doesn't save over them" {
  tab = open_tab("/")
  tab.store(:local, "game", saved_game(first_term[..5]), is_heard: false)
  play(tab, [45])
  expect tab.stored(:local, "game") == saved_game(first_term[..5])
  expect tab.is_visible("Election 1 of 4 in 5 turns")
  expect tab.is_visible("The game has moved on in another tab. Here’s how it stands.")
  play(tab, [45])
  expect tab.stored(:local, "game") == saved_game(first_term[..5] + [45])
}

type Deed = build | undo | found_a_town

test "whatever a player does, it changes only a game that they could see" {
  (deed, seen, newest) = (Deed.all[each(0..Deed.all.size)], each(1, 2), each(1, 2))
  tab = open_saved_game(first_term[..seen])
  tab.store(:local, "game", saved_game(first_term[..newest]), is_heard: false)
  match deed {
    :build => play(tab, [45])
    :undo => tab.click("Undo")
    :found_a_town => {
      tab.click("New town")
      tab.click("Start")
    }
  }

  is_changed = tab.stored(:local, "game") != saved_game(first_term[..newest])
  expect is_changed == (seen == newest)
  expect is_changed or tab.count(css(".turn.past")) == newest
}

test "a saved game that breaks the rules gives way to a new one" {
  tab = open_saved_game([45, 45])
  expect tab.is_visible("Election 1 of 4 in 10 turns")
}

test "the game goes on when the browser has no room to save it" {
  tab = open_tab("/")
  tab.set_storage_full(true)
  play(tab, [45, 44])
  expect tab.is_visible("Election 1 of 4 in 8 turns")
}
