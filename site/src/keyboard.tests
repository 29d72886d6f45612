import test_tabs { css, open_tab }
import ./helpers { first_term, label_of, open_saved_game }

expect step(45, "ArrowUp") == 35 and step(35, "ArrowUp") == 25 and step(35, "ArrowDown") == 45
expect step(50, "ArrowUp") == 39 and step(50, "ArrowRight") == 50 and step(45, "a") is none

test "a move can be tried, made and undone without a pointer" with test_tabs {
  tab = open_tab("/")
  expect tab.count(css(".plot[tabindex='0']")) == 1
  tab.focus(css(".plot[tabindex='0']"))
  tab.press("left")
  tab.press("up")
  expect tab.is_focused(css("#plot-34")) and tab.count(css("#lot-34 .planned")) == 1
  tab.press("enter")
  expect label_of(tab, 34).starts_with("The Fairweathers")
  tab.press("ctrl+z")
  tab.press("ctrl+z")
  expect label_of(tab, 34).starts_with("Vacant")
}

test "the help and a new town each have a key" with test_tabs {
  tab = open_tab("/")
  tab.press("?")
  expect tab.texts(css("dialog h2")) == ["How to play"]
  expect tab.texts(css("dialog ul b")) == ["Look back", "My towns", "Copy link"]
  tab.press("escape")
  tab.press("n")
  expect tab.texts(css("dialog h2")) == ["Found a new town"]
}

test "holding down the keys for Undo takes back one move, and not the whole game" with test_tabs {
  tab = open_saved_game(first_term[..5])
  tab.key_down("ctrl")
  tab.key_down("z")
  for _ in 0..5 { tab.key_repeat("z") }
  expect tab.count(css(".turn.past")) == 4
}

test "the preview goes when the focus leaves the island" with test_tabs {
  tab = open_tab("/")
  tab.press_in(css("#plot-45"), "left")
  expect tab.count(css(".planned")) == 1
  tab.press("tab")
  expect tab.count(css(".planned")) == 0
}
