import test_tabs { css, wait }
import ./helpers { first_term, open_saved_game }

with test_tabs

test "the page and the newspaper's table fit a phone" {
  set_time_limit(120s)
  tab = open_saved_game(first_term)
  tab.resize(360, 740)
  expect not tab.overflows_horizontally(css("html"))
  tab.click("Results of election 1")
  wait(1s)
  (paper, returns) = (tab.bounding_box(css("dialog")), tab.bounding_box(css("dialog table")))
  expect returns.x + returns.width <= paper.x + paper.width <= 360.0
}

test "each plot's button lies over its place in the drawing" {
  tab = open_saved_game([])
  for plot in [0, 50, 90] {
    (button, peg) = (tab.bounding_box(css("#plot-{plot}")), tab.bounding_box(css("#lot-{plot}")))
    expect (button.x + button.width / 2.0 - peg.x - peg.width / 2.0).abs() < 1.0
    expect (button.y + button.height / 2.0 - peg.y - peg.height / 2.0).abs() < 1.0
  }
}

test "random clicks and keys don't break the page, on either side of an election" {
  set_time_limit(120s)
  tab = open_saved_game(first_term[..each(0, 9)])
  tab.set_frame_rate(4)
  tab.run_random_steps(80)
}
