import test_tabs { css, open_tab }
import ../helpers { each_rule_for_ties, first_term, fountain_town, open_saved_game, play }

test "the goals count only what has been won" with test_tabs {
  tab = open_tab("/")
  expect tab.texts(css(".goals .note")) == ["level", "0 of 11", "0 of 28"]
  play(tab, first_term)
  expect tab.texts(css(".goals .note")) == ["level", "2 of 11", "0 of 28"]
  expect tab.count(css(".goals .met, .goals .on-course")) == 0
}

test "an honest mayor gets no rosette for a forecast that happens to match" with test_tabs {
  tab = open_saved_game([], commission: "fairness", edition: each_rule_for_ties())
  expect tab.count(css(".goals .met, .goals .on-course")) == 0
  play(tab, first_term)
  expect tab.texts(css(".goals .on-course .aim")) == ["Get within 1 building"]
}

test "a goal that's met is only on course, until the last move wins its rosette" with test_tabs {
  tab = open_saved_game(fountain_town[..59], edition: each_rule_for_ties())
  expect tab.texts(css(".goals .course")) == ["On course", "On course", "On course"]
  expect tab.count(css(".rosette[aria-label='On course']")) == 3 and tab.count(css(".met")) == 0
  play(tab, fountain_town[59..])
  expect tab.count(css(".met .rosette[aria-label='Met']")) == 3 and tab.count(css(".course")) == 0
}
