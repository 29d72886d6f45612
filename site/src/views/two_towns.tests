import test_tabs { css, open_tab }
import ../helpers { first_term, play }

with test_tabs

test "before the first election, the second town is only a forecast" {
  tab = open_tab("/")
  expect tab.is_visible("The town they’d get")
  expect tab.is_visible("The two towns have the same buildings.")
}

test "15, 12 and 8 residents want two markets out of five, and get one" {
  tab = open_tab("/")
  play(tab, first_term)
  expect tab.is_visible("If all 35 residents had an equal share")
  expect tab.texts(css(".wanted .share")) == ["43% parks", "34% markets", "23% fountains"]
  expect Wish.all.map(wish => tab.count(css(".wanted .building.wish-{wish.name}"))) == [2, 2, 1]

  expect tab.is_visible("The town they got")
  expect tab.texts(css(".got .share")) == ["40% parks", "20% markets", "40% fountains"]
  expect Wish.all.map(wish => tab.count(css(".got .building.wish-{wish.name}"))) == [2, 1, 2]
  expect tab.attribute(css(".got .street"), "aria-label") == "2 parks, 1 market and 2 fountains"
  expect tab.is_visible("That’s 1 fountain in place of 1 market.")
}
