import test_tabs { css, open_blank_tab, open_tab, wait }
import ./helpers { label_of, play }

with test_tabs

test "pointing at a plot shows what building there then does" {
  tab = open_tab("/")
  tab.hover(css("#plot-45"))
  expect tab.is_visible("If you built there") and tab.count(css("#lot-45 .planned")) == 1
  expect tab.count(css(".pencil circle")) == 2
  expect tab.count(css(".ward-bootlace > #dab-57, .ward-bootlace > #dab-67")) == 2
  promised: List<Text> = ["Adder 2", "Bootlace 4", "Conger 3", "Dachshund 2", "Earthworm 2"]
  expect tab.texts(css(".poll .name")) == promised
  expect tab.count(css("#lot-84 .hall.wish-fountain")) == 1
  penciled = tab.attribute(css(".pencil path"), "d")

  play(tab, [45])
  wait(3s)
  expect tab.attribute(css(".ward-bootlace > .body"), "d") == penciled
  expect tab.is_visible("If they voted today") and tab.count(css(".pencil, .planned")) == 0
  expect tab.texts(css(".poll .name")) == promised
}

test "the preview goes when the pointer leaves, and nothing has been built" {
  tab = open_tab("/")
  before = tab.screen()
  tab.hover(css("#plot-45"))
  tab.hover(css("h1"))
  expect tab.screen() == before and tab.count(css(".pencil, .planned")) == 0
}

test "a finger tries a plot with one tap, and builds with a second on the same plot" {
  tab = open_blank_tab()
  tab.add_touch_screen()
  tab.visit("/")
  tab.tap(css("#plot-44"))
  tab.tap(css("#plot-45"))
  expect tab.is_visible("Election 1 of 4 in 10 turns") and tab.count(css("#lot-45 .planned")) == 1
  tab.tap(css("#plot-45"))
  expect label_of(tab, 45).starts_with("The Fairweathers")
  expect label_of(tab, 44).starts_with("Vacant")
}
