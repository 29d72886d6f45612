import test_tabs { BrowserTab, css, wait }
import ../helpers { fountain_plot, open_saved_game, play, read_the_news }
import ../rules/wishes { Wish }

with test_tabs

fn finish_game(commission: Str) -> BrowserTab {
  tab = open_saved_game(fountain_plot, commission: commission)
  expect tab.is_visible("This is the last move.") and tab.is_visible("The last election is over")
  play(tab, [0])
  wait(1s)
  tab
}

test "careful placement fills the town with fountains, and earns three rosettes" {
  tab = finish_game("fountains")
  expect tab.is_visible("Three rosettes! They’re measuring you for a statue.")
  expect tab.texts(css("dialog .goals .note")) == ["7 ahead", "12 of 11", "31 of 28"]

  // The report agrees with what stands on the map.
  expect tab.count(css(".lots .heart")) == 31
  for place in [".lots", "dialog .got"] {
    expect Wish.all.map(wish => tab.count(css("{place} .building.wish-{wish.name}"))) == [5, 3, 12]
  }

  residents = Wish.all.map(
    wish => tab.texts(css(".lots .house.wish-{wish.name}"))
      .sum(size => size.to_int() else panic("a house has no number"))
  )
  expect residents.sum() == 110 + 31 and residents[2] < residents[0]
  expect tab.texts(css("dialog .wanted .note")) == ["If all 141 residents had an equal share"]
}

test "the same town earns an honest mayor nothing" {
  tab = finish_game("fairness")
  expect tab.is_visible("No rosettes. The wards wriggled free.")
  expect tab.count(css("dialog .met")) == 0
  expect tab.texts(css("dialog .goals .note")) == ["6 off", "6 off", "31 of 38"]
}

test "a finished town takes no more tiles, and can be played again from its report" {
  tab = finish_game("fountains")
  read_the_news(tab)
  play(tab, [45])
  expect tab.is_visible("The town is finished.")
  tab.click("Read the final report")
  tab.click("Play it again")
  expect tab.count(css("dialog")) == 0 and tab.is_visible("The Fairweathers")
}
