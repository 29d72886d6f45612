import test_tabs { css, open_tab }
import ../helpers { play, saved_moves, start_town }

with test_tabs

test "a new town has the chosen number and commission, and none of the old moves" {
  tab = open_tab("/")
  play(tab, [45])
  tab.click("New town")
  tab.click(css("#choose-markets"))
  tab.type("Town number", "77")
  expect tab.texts(css("output")) == ["Nether Dither"]
  tab.click("Start")
  tab.reload()
  expect tab.texts(css(".calendar .town")) == ["Nether Dither"]
  expect tab.is_visible("Election 1 of 4 in 10 turns")
  expect tab.texts(css(".goals .aim"))
    == ["Put markets in the lead", "Win 13 markets", "Please 30 households"]
}

test "a bad number or a change of mind leaves the game as it was" {
  tab = open_tab("/")
  play(tab, [45])
  tab.click("New town")
  for typed in ["", "0", "10000", "seven"] {
    tab.type("Town number", typed)
    expect tab.is_disabled("Start") and tab.is_visible("Choose from 1 to 9999.")
    tab.press("enter")
  }

  tab.click(css("#choose-fairness"))
  tab.click("Cancel")
  expect tab.is_visible("Election 1 of 4 in 9 turns") and tab.is_visible("The Fountain Plot")
}

test "starting a town keeps the game that's left, unless it has no moves" {
  tab = open_tab("/")
  play(tab, [45, 44])
  start_town(tab, 77)
  start_town(tab, 1)
  play(tab, [46])
  expect saved_moves(tab) == [[46], [45, 44]]
  tab.click("Undo")
  start_town(tab, 77)
  expect saved_moves(tab) == [[], [45, 44]]
}
