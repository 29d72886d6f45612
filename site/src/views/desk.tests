import test_tabs { css, open_tab }
import ../helpers { label_of, play }

test "the clerk's minutes say what he did to the map" with test_tabs {
  tab = open_tab("/")
  expect tab.count(css(".desk li")) == 0
  expect label_of(tab, 67) == "The Yeos, 2 people for parks, in Conger"
  play(tab, [45])
  expect tab.texts(css(".desk li")) == ["Conger (5) gives 2 people to Bootlace (2)."]
  expect label_of(tab, 67) == "The Yeos, 2 people for parks, in Bootlace"
}
