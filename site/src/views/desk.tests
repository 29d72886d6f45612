import test_tabs { css, open_tab }
import ../helpers { first_term, label_of, open_saved_game, play }

test "the clerk's minutes say what he did to the map" with test_tabs {
  tab = open_tab("/")
  expect tab.count(css(".desk li")) == 0
  expect label_of(tab, 67) == "The Yeos, 2 people for parks, in Conger"
  play(tab, [45])
  expect tab.texts(css(".desk li")) == ["Conger (5) gives 2 people to Bootlace (2)."]
  expect label_of(tab, 67) == "The Yeos, 2 people for parks, in Bootlace"
}

test "the clerk doesn't call the wards equal when they aren't" with test_tabs {
  tab = open_saved_game(first_term + [32, 49, 88, 78])
  expect tab.texts(css(".poll .name b")) == ["6", "8", "8", "10", "9"]
  expect tab.texts(css(".desk q")) == ["No amendments. I checked twice."]
}
