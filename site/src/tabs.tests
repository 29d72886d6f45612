// What one tab may do to the game that another is showing.
import codec
import random
import test_tabs { BrowserTab, css, in_row, open_tab, wait }
import ./helpers { carry_over, label_of, my_towns, play, start_town }

with test_tabs

const deleted = "The game that this tab was showing was deleted in another tab."
const town_3 = "Upper Fidget, town 3 / The Fountain Plot / 2 moves"
const town_7 = "Nether Twitching, town 7 / The Fountain Plot / 1 move"

fn link_to_town_3() -> Text {
  game = `{"number":3,"commission":"fountains","moves":[45,44],"powers":"hall_ties"}`
  "/#{codec.base64_url(game)}"
}

// The town's name and its commission.
fn heading(tab: BrowserTab) -> Text { tab.texts(css(".calendar .town, .commission h2")).join(", ") }

fn tab_in_town_3() -> BrowserTab {
  tab = open_tab("/")
  start_town(tab, 3)
  play(tab, [45, 44])
  tab
}

fn open_town(tab: BrowserTab, town: Str) {
  tab.click("My towns")
  tab.click(in_row(town, "Open"))
}

fn delete_town(tab: BrowserTab, town: Str) {
  tab.click("My towns")
  tab.click(in_row(town, "Delete"))
  tab.click(css(".confirm button", text: "Delete"))
  tab.click("Back to town")
}

test "a tab keeps its empty town and commission when another tab leaves that town" {
  one = tab_in_town_3()
  one.click("New town")
  one.type("Town number", "7")
  one.click(css("#choose-markets"))
  one.click("Start")
  open_town(open_tab("/"), "Upper Fidget, town 3")
  expect heading(one) == "Nether Twitching, Market Forces" and not one.is_visible(deleted)
  play(one, [0])
  expect label_of(one, 0) == "The Underhills, 4 people for markets, in Adder"
  expect my_towns(one) == ["Nether Twitching, town 7 / Market Forces / 1 move", town_3]
}

test "a tab keeps its empty town while another plays on from a link and starts towns" {
  one = open_tab("/")
  start_town(one, 7)
  other = open_tab(link_to_town_3())
  other.click("Play on from here")
  for number in [12, 13] {
    expect one.is_visible("Nether Twitching")
    start_town(other, number)
  }

  play(other, [0])
  expect one.is_visible("Nether Twitching")
  play(one, [0])
  listed: List<Text> = [town_7, "Old Squirming, town 13 / The Fountain Plot / 1 move", town_3]
  expect my_towns(one) == listed and my_towns(other) == listed
}

test "a tab says so when its game is deleted in another, whether or not that had a move" {
  one = tab_in_town_3()
  other = open_tab("/")
  start_town(one, 7)
  if each(true, false) {
    play(one, [0])
    other.reload()
    open_town(other, "Upper Fidget, town 3")
  }

  delete_town(other, "Nether Twitching, town 7")

  // The player may be a long while coming back to it.
  wait(10m)
  expect one.is_visible("Upper Fidget") and one.is_visible(deleted)
  expect my_towns(one) == [town_3] and not other.is_visible(deleted)
}

type Deed = build | undo | start | open | delete

fn town_in(tab: BrowserTab) -> Text { tab.texts(css(".calendar .town"))[0] }

// Wakes a tab, which has to be in the town that it was left in, or else say that it was deleted.
fn expect_in_its_game(tab: BrowserTab, town: Str, gone: Set<Text>) {
  _ = my_towns(tab)
  if not tab.is_visible(deleted) {
    expect town_in(tab) == town
    return
  }

  expect gone.has(town)
  while tab.count(css(".toast")) > 0 { tab.click(css(".toast:first-of-type button")) }
}

test "awake or asleep, a tab leaves its game only if that's deleted, and then it says so" {
  set_time_limit(240s)
  var rng = random.new(each(1..=6)), gone = Set<Text>()
  tabs = [0, 1, 2].map(number => open_tab("/", browser: "browser {number}"))
  for tab in tabs { tab.set_frame_rate(4) }
  var towns = tabs.map(town_in), turn = 0
  for step in 0..30 {
    if rng.below(2) == 0 { turn = rng.below(tabs.size) }
    tab = tabs[turn]
    expect_in_its_game(tab, towns[turn], gone)
    others = my_towns(tab)
      .map(row => "{row.cut_text(" / ").0}")
      .filter(title => not title.starts_with(towns[turn]))
    match (Deed.all[rng.below(Deed.all.size)], rng.choice(others)) {
      (:build, _) => play(tab, [45])
      (:undo, _) => if tab.is_enabled("Undo") { tab.click("Undo") }
      (:open, some(title)) => open_town(tab, title)
      (:delete, some(title)) => {
        delete_town(tab, title)
        gone.add(title.cut(',').0)
      }
      // Each of these towns has a name of its own.
      else => start_town(tab, step + 2)
    }

    towns[turn] = town_in(tab)
    for at, other in tabs {
      if at != turn { carry_over(tab, other, is_heard: at == 0) }
    }
  }

  for at, tab in tabs { expect_in_its_game(tab, towns[at], gone) }

  // No empty town is listed once every tab has left it.
  for row in my_towns(tabs[0]).filter(row => row.ends_with("/ 0 moves")) {
    expect tabs.any(tab => row.starts_with(town_in(tab)))
  }
}
