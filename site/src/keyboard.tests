import test_tabs { css, open_tab }
import ./helpers { first_term, label_of, open_saved_game, saved_moves }

expect step(45, "ArrowUp") == 35 and step(35, "ArrowUp") == 25 and step(35, "ArrowDown") == 45
expect step(50, "ArrowUp") == 39 and step(50, "ArrowRight") == 50 and step(45, "a") is none

test "a move can be tried, made and undone without a pointer" with test_tabs {
  tab = open_tab("/")
  expect tab.count(css(".plot[tabindex='0']")) == 1
  tab.focus(css(".plot[tabindex='0']"))
  tab.press("left")
  tab.press("up")
  expect tab.is_focused(css("#plot-34")) and tab.count(css("#lot-34 .planned")) == 1
  tab.press("enter")
  expect label_of(tab, 34).starts_with("The Fairweathers")
  tab.press("ctrl+z")
  tab.press("ctrl+z")
  expect label_of(tab, 34).starts_with("Vacant")
}

test "the help and a new town each have a key" with test_tabs {
  tab = open_tab("/")
  tab.press("?")
  expect tab.texts(css("dialog h2")) == ["How to play"]
  expect tab.texts(css("dialog ul b")) == ["Look back", "My towns", "Copy link"]
  tab.press("escape")
  tab.press("n")
  expect tab.texts(css("dialog h2")) == ["Found a new town"]
}

test "no shortcut loses more than one move, even if it's held down and Enter follows"
    with test_tabs {
  keys = commands[each(0..commands.size)].keys.replace("mod", "ctrl")
  chord = keys.split('+').list()
  tab = open_saved_game(first_term[..5])
  for key in chord { tab.key_down(key) }
  for _ in 0..5 { tab.key_repeat(chord[chord.size - 1]) }
  kept = if keys == "ctrl+z" { 4 } else { 5 }
  expect tab.count(css(".turn.past")) == kept
  for key in chord { tab.key_up(key) }
  tab.press("enter")
  expect saved_moves(tab).last()?.size == kept
}

test "the preview goes when the focus leaves the island" with test_tabs {
  tab = open_tab("/")
  tab.press_in(css("#plot-45"), "left")
  expect tab.count(css(".planned")) == 1
  tab.press("tab")
  expect tab.count(css(".planned")) == 0
}
