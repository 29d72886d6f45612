// Steps and questions that the page's tests share.
import test_tabs { BrowserTab, css }

pub fn play(tab: BrowserTab, moves: [Int]) {
  for plot in moves { tab.click(css("#plot-{plot}")) }
}

pub fn label_of(tab: BrowserTab, plot: Int) -> Text {
  tab.attribute(css("#plot-{plot}"), "aria-label") else panic("a plot has no label")
}
