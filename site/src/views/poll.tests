import test_tabs { css, open_tab }
import ../helpers { first_term, open_saved_game, play }
import ../rules/editions { Edition }

test "the poll and the halls' flags show how each ward would vote" with test_tabs {
  tab = open_tab("/")
  play(tab, first_term)
  expect tab.texts(css(".poll .name"))
    == ["Adder 6", "Bootlace 7", "Conger 7", "Dachshund 8", "Earthworm 7"]
  expect tab.texts(css(".poll .ward-conger .votes")) == ["4 for parks", "3 for fountains"]
  expect tab.attribute(css(".poll .ward-conger .votes.wish-park"), "style")?.contains("50%") == true
  expect tab.texts(css(".poll .leader"))
    == ["fountains win", "fountains win", "parks win", "markets win", "parks win"]
  expect tab.texts(css(".poll .note"))[0].starts_with("35 votes from 35 residents.")
  expect tab.count(css(".poll .ward-bootlace .building.wish-fountain")) == 1
  expect tab.count(css("#lot-29 .hall.wish-fountain, #lot-85 .hall.wish-market")) == 2
}

test "the note and How to play give the rule for ties that this game has" with test_tabs {
  (edition, note) = each(
    (Edition.hall_ties, "In a tie, the tied household nearest the hall (★) chooses."),
    (Edition.cheapest_ties, "In this older game, parks win a tie, and then markets."),
  )
  tab = open_saved_game([], edition: edition)
  expect tab.texts(css(".poll .note")) == ["10 votes from 10 residents. {note}"]
  tab.click("How to play")
  expect tab.has_text(css("dialog"), "the one nearest its hall chooses")
  expect tab.has_text(css("dialog"), "its ties go to parks") == (edition == :cheapest_ties)
}
