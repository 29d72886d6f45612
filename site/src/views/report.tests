import test_tabs { BrowserTab, css, wait }
import ../helpers { open_saved_game, play, read_the_news }
import ../rules/wishes { Wish }

with test_tabs

// All but the last move of a game in town 1, in which the fountains' minority wins.
const fountain_plot = [
  53, 62, 31, 57, 63, 73, 51, 32, 33, 74, 15, 48, 75, 54, 52,
  16, 37, 38, 66, 43, 58, 49, 24, 41, 65, 25, 44, 82, 81, 40,
  23, 13, 88, 14, 89, 28, 21, 61, 59, 83, 10, 26, 77, 79, 6,
  76, 27, 69, 9, 1, 36, 68, 7, 39, 17, 3, 46, 60, 70,
]

fn finish_game(commission: Str) -> BrowserTab {
  tab = open_saved_game(fountain_plot, commission: commission)
  expect tab.is_visible("This is the last move.") and tab.is_visible("The last election is over")
  play(tab, [0])
  wait(1s)
  tab
}

test "careful placement fills the town with fountains, and earns three rosettes" {
  tab = finish_game("fountains")
  expect tab.is_visible("Three rosettes! They’re measuring you for a statue.")
  expect tab.texts(css("dialog .goals .note")) == ["7 ahead", "12 of 11", "31 of 28"]

  // The report agrees with what stands on the map.
  expect tab.count(css(".lots .heart")) == 31
  for place in [".lots", "dialog .got"] {
    expect Wish.all.map(wish => tab.count(css("{place} .building.wish-{wish.name}"))) == [5, 3, 12]
  }

  residents = Wish.all.map(
    wish => tab.texts(css(".lots .house.wish-{wish.name}"))
      .sum(size => size.to_int() else panic("a house has no number"))
  )
  expect residents.sum() == 110 + 31 and residents[2] < residents[0]
  expect tab.texts(css("dialog .wanted .note")) == ["If all 141 residents had an equal share"]
}

test "the same town earns an honest mayor nothing" {
  tab = finish_game("fairness")
  expect tab.is_visible("No rosettes. The wards wriggled free.")
  expect tab.count(css("dialog .met")) == 0
}

test "a finished town takes no more tiles, and can be played again from its report" {
  tab = finish_game("fountains")
  read_the_news(tab)
  play(tab, [45])
  expect tab.is_visible("The town is finished.")
  tab.click("Read the final report")
  tab.click("Play it again")
  expect tab.count(css("dialog")) == 0 and tab.is_visible("The Fairweathers")
}
