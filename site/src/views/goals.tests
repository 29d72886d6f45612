import test_tabs { css, open_tab }
import ../helpers { first_term, open_saved_game, play }

test "the goals count only what has been won" with test_tabs {
  tab = open_tab("/")
  expect tab.texts(css(".goals .note")) == ["level", "0 of 11", "0 of 28"]
  play(tab, first_term)
  expect tab.texts(css(".goals .note")) == ["2 behind", "1 of 11", "0 of 28"]
  expect tab.count(css(".goals .met")) == 0
}

test "an honest mayor gets no rosette for a forecast that happens to match" with test_tabs {
  tab = open_saved_game([], commission: "fairness")
  expect tab.count(css(".goals .met")) == 0
  play(tab, first_term)
  expect tab.texts(css(".goals .met .aim")) == ["Get within 1 building"]
}
