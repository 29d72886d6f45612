import test_tabs { css, open_tab }
import ./helpers {
  each_rule_for_ties, first_term, fountain_town, label_of, open_saved_game, play, saved_game,
  saved_moves, start_town,
}
import ./keyboard

with test_tabs

test "a game is still there after a reload, and can be undone to its start" {
  tab = open_tab("/")
  start = tab.texts(css("main"))
  play(tab, first_term[..3])
  expect saved_moves(tab) == [first_term[..3]]
  played = tab.texts(css("main"))
  tab.reload()
  expect tab.texts(css("main")) == played and played != start
  for _ in 0..3 { tab.click("Undo") }
  expect tab.texts(css("main")) == start and tab.is_disabled("Undo")
}

test "two tabs take turns in the same game" {
  (one, other) = (open_tab("/"), open_tab("/"))
  play(one, [45])
  play(other, [45, 44])
  expect label_of(one, 45).starts_with("The Fairweathers")
  expect label_of(one, 44).starts_with("The Cobbolds")
}

test "a tab that slept through another's moves catches up, and doesn't save over them" {
  tab = open_tab("/")
  tab.store(:local, "game", saved_game(first_term[..5]), is_heard: false)
  play(tab, [45])
  expect tab.stored(:local, "game") == saved_game(first_term[..5])
  expect tab.is_visible("Election 1 of 4 in 5 turns")
  expect tab.is_visible("The game has moved on in another tab. Here’s how it stands.")
  play(tab, [45])
  expect saved_moves(tab) == [first_term[..5] + [45]]
}

type Deed = build | undo | found_a_town

test "whatever a player does, it changes only a game that they could see" {
  (deed, seen, newest) = (Deed.all[each(0..Deed.all.size)], each(1, 2), each(1, 2))
  edition = each_rule_for_ties()
  theirs = saved_game(first_term[..newest], edition: edition)
  tab = open_saved_game(first_term[..seen], edition: edition)
  tab.store(:local, "game", theirs, is_heard: false)
  match deed {
    :build => play(tab, [45])
    :undo => tab.click("Undo")
    :found_a_town => {
      tab.click("New town")
      tab.click("Start")
    }
  }

  is_changed = tab.stored(:local, "game") != theirs
  expect is_changed == (seen == newest and deed != :found_a_town)
  expect is_changed
    or tab.count(css(".turn.past")) == if deed == :found_a_town { 0 } else { newest }
}

// How many moves the oldest saved game has.
fn moves_kept(tab: test_tabs.BrowserTab) -> Int? { saved_moves(tab).last()?.size }

test "no button in a dialog loses a move for good" {
  set_time_limit(120s)
  opener = each("New town", "How to play", "Results of election 1", "Read the final report")
  tab = open_saved_game(fountain_town, edition: each_rule_for_ties())
  tab.click(opener)
  for label in tab.texts(css("dialog button")).filter(text => not text.is_empty()) {
    tab.store(:local, "game.open", "game")
    tab.reload()
    tab.click(opener)
    tab.click(css("dialog button", text: label))
    expect (label, moves_kept(tab)) == (label, 60)
  }
}

test "no shortcut loses more than one move, even if it's held down and Enter follows" {
  keys = keyboard.commands[each(0..keyboard.commands.size)].keys.replace("mod", "ctrl")
  chord = keys.split('+').list()
  tab = open_saved_game(first_term[..5])
  for key in chord { tab.key_down(key) }
  for _ in 0..5 { tab.key_repeat(chord[chord.size - 1]) }
  for key in chord { tab.key_up(key) }
  tab.press("enter")
  expect moves_kept(tab) == if keys == "ctrl+z" { 4 } else { 5 }
}

const unreadable = "Your saved game couldn’t be read, so this is a new one."

test "a saved game that breaks the rules gives way to a new one, and the player is told" {
  tab = open_saved_game([45, 45])
  expect tab.is_visible("Election 1 of 4 in 10 turns") and tab.is_visible(unreadable)
  play(tab, [44])
  expect saved_moves(tab) == [[44]] and tab.stored(:local, "game") == saved_game([45, 45])
}

test "whatever is saved, the player is either shown that game or told that it's unreadable" {
  good = saved_game([45])
  text = each(
    good,
    good.first_bytes(30),
    saved_game([45], town: 0),
    saved_game([45], commission: "zoos"),
    saved_game([2]),
  )
  tab = open_tab("/")
  expect not tab.is_visible(unreadable)
  tab.store(:local, "game", text)
  if each(true, false) { tab.reload() }
  expect tab.is_visible("Election 1 of 4 in 9 turns") != tab.is_visible(unreadable)
}

const unsaved = "This browser won’t save, so your latest changes will go when the tab closes."

test "the game goes on when the browser has no room to save it, and the player is told" {
  tab = open_tab("/")
  expect not tab.is_visible(unsaved)
  tab.set_storage_full(true)
  play(tab, [45, 44])
  expect tab.is_visible("Election 1 of 4 in 8 turns") and tab.is_visible(unsaved)
}

test "moves that couldn't be saved aren't taken for another tab's, and are saved once there's room" {
  tab = open_saved_game(first_term[..1])
  tab.set_storage_full(true)
  play(tab, first_term[1..3])
  tab.set_storage_full(false)
  play(tab, first_term[3..4])
  expect saved_moves(tab) == [first_term[..4]]
}

test "a game that's left before it could be saved is saved once there's room" {
  tab = open_saved_game([45])
  tab.set_storage_full(true)
  play(tab, [44])
  start_town(tab, 77)
  tab.set_storage_full(false)
  play(tab, [46])
  expect not tab.is_visible(unsaved) and saved_moves(tab) == [[46], [45, 44]]
  tab.reload()
  expect tab.texts(css(".calendar p")) == ["Nether Dither", "Election 1 of 4 in 9 turns"]
}

test "when another tab plays on from moves that this one couldn't save, both games are kept" {
  tab = open_saved_game([45])
  tab.set_storage_full(true)
  play(tab, [44])
  tab.set_storage_full(false)
  tab.store(:local, "game", saved_game([45, 46]), is_heard: each(true, false))
  play(tab, [48, 59])
  expect saved_moves(tab).last() == [45, 46] and saved_moves(tab)[0][..2] == [45, 44]
}

test "a tab can go on looking back while another plays, and stays in its game when that one leaves" {
  (one, other) = (open_saved_game(first_term[..3]), open_tab("/"))
  helpers.look_at(other, 2)
  play(one, [45])
  expect other.is_visible("Looking back: move 2 of 4")
  for _ in 0..3 { one.click("Undo") }
  play(one, [45, 44])
  expect other.is_visible("Today: move 3 of 3")
  helpers.look_at(other, 1)
  start_town(one, 77)
  play(one, [45, 44])
  expect other.is_visible("Looking back: move 1 of 3") and other.is_visible("Much Wriggling")
  other.reload()
  expect other.is_visible("Today: move 2 of 2") and other.is_visible("Nether Dither")
}
