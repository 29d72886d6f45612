import test_tabs { css, open_tab }
import ../helpers {
  each_rule_for_ties, first_term, label_of, open_saved_game, play, read_the_news, start_town,
  ward_sizes,
}
import ../rules/editions { Edition }

test "the clerk's minutes say what he did to the map" with test_tabs {
  tab = open_tab("/")
  expect tab.count(css(".desk li")) == 0
  expect label_of(tab, 67) == "The Yeos, 2 people for parks, in Conger"
  play(tab, [45])
  expect tab.texts(css(".desk li")) == ["Conger (5) gives 2 people to Bootlace (2)."]
  expect label_of(tab, 67) == "The Yeos, 2 people for parks, in Bootlace"
}

test "when a move brings two amendments, the second starts where the first ended" with test_tabs {
  tab = open_saved_game([53, 62, 31, 57, 63], edition: each_rule_for_ties())
  expect tab.texts(css(".poll .name"))[2..] == ["Conger 6", "Dachshund 5", "Earthworm 3"]
  play(tab, [73])
  expect label_of(tab, 73) == "The Bagshaws, 3 people for markets, in Conger"
  expect tab.texts(css(".desk li")) == [
    "Conger (9) gives 2 people to Dachshund (5).",
    "Dachshund (7) gives 2 people to Earthworm (3).",
  ]
  expect tab.texts(css(".poll .name"))[2..] == ["Conger 7", "Dachshund 5", "Earthworm 5"]
}

test "the minutes of a redrawing give each ward's numbers before and after" with test_tabs {
  tab = open_tab("/")
  start_town(tab, 4403)
  play(tab, [80, 72, 87, 79, 73, 81, 71])
  expect tab.texts(css(".desk li")).last() == "Redrawn: Adder from 2 to 6, Earthworm from 8 to 4."
  expect tab.texts(css(".poll .name b")) == ["6", "7", "6", "6", "4"]
  expect tab.texts(css(".desk q")) == ["That called for a clean sheet of paper."]
}

test "the clerk doesn't call the wards equal when they aren't" with test_tabs {
  (edition, buildings, sizes) =
    each((Edition.hall_ties, 1, "6 7 7 8 7"), (Edition.cheapest_ties, 4, "6 8 8 10 9"))
  tab = open_saved_game(first_term + [32, 49, 88, 78][..buildings], edition: edition)
  expect ward_sizes(tab) == sizes
  expect tab.texts(css(".desk q")) == ["No amendments. I checked twice."]
}

test "the clerk introduces himself, and is delighted when the wards come out equal" with test_tabs {
  tab = open_tab("/")
  expect label_of(tab, 2) == "The polling hall, in Adder"
  expect tab.texts(css(".desk q"))
    == ["I count heads and keep the wards equal. What the heads want is no business of mine."]
  play(tab, [61, 56, 75, 53, 81, 65, 77, 38, 5, 4])
  read_the_news(tab)
  expect ward_sizes(tab) == "7 7 7 7 7" and tab.count(css(".desk li")) == 0
  expect tab.texts(css(".desk q")) == ["All five exactly equal. I may have it framed."]
}

test "the clerk defends a handover that takes a lot of land" with test_tabs {
  tab = open_tab("/")
  start_town(tab, 6)
  play(tab, [0, 3, 1, 4, 7, 6, 8, 9, 5, 12])
  read_the_news(tab)
  expect ward_sizes(tab) == "7 7 7 6 8"
  expect tab.texts(css(".desk q")) == ["The shape is irrelevant. The sums are lovely."]
  expect tab.texts(css(".goals .note")) == ["1 behind", "1 of 11", "0 of 28"]
}
