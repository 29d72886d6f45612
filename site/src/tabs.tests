// What one tab may do to the game that another is showing.
import random
import test_tabs { BrowserTab, css, open_tab, wait }
import ./helpers {
  carry_over, delete_town, label_of, link_to, my_towns, open_town, play, saved_game, start_town,
}

with test_tabs

const deleted = "The game that this tab was showing was deleted in another tab."
const town_3 = "Upper Fidget, town 3 / The Fountain Plot / 2 moves"
const town_7 = "Nether Twitching, town 7 / The Fountain Plot / 1 move"

// The town's name and its commission.
fn heading(tab: BrowserTab) -> Text { tab.texts(css(".calendar .town, .commission h2")).join(", ") }

fn tab_in_town_3() -> BrowserTab {
  tab = open_tab("/")
  start_town(tab, 3)
  play(tab, [45, 44])
  tab
}

test "a tab keeps its empty town and commission when another tab leaves that town" {
  one = tab_in_town_3()
  one.click("New town")
  one.type("Town number", "7")
  one.click(css("#choose-markets"))
  one.click("Start")
  open_town(open_tab("/"), "Upper Fidget, town 3")
  expect heading(one) == "Nether Twitching, Market Forces" and not one.is_visible(deleted)
  play(one, [0])
  expect label_of(one, 0) == "The Underhills, 4 people for markets, in Adder"
  expect my_towns(one) == ["Nether Twitching, town 7 / Market Forces / 1 move", town_3]
}

test "a tab keeps its empty town while another plays on from a link and starts towns" {
  one = open_tab("/")
  start_town(one, 7)
  other = open_tab(link_to(saved_game([45, 44], town: 3)))
  other.click("Play on from here")
  for number in [12, 13] {
    expect one.is_visible("Nether Twitching")
    start_town(other, number)
  }

  play(other, [0])
  expect one.is_visible("Nether Twitching")
  play(one, [0])
  listed: List<Text> = [town_7, "Old Squirming, town 13 / The Fountain Plot / 1 move", town_3]
  expect my_towns(one) == listed and my_towns(other) == listed
}

test "a tab says so when its game is deleted in another, whether or not that had a move" {
  one = tab_in_town_3()
  other = open_tab("/")
  start_town(one, 7)
  if each(true, false) {
    play(one, [0])
    other.reload()
    open_town(other, "Upper Fidget, town 3")
  }

  delete_town(other, "Nether Twitching, town 7")

  // The player may be a long while coming back to it.
  wait(10m)
  expect one.is_visible("Upper Fidget") and one.is_visible(deleted)
  expect my_towns(one) == [town_3] and not other.is_visible(deleted)
}

test "a new player's first town stays when another tab starts one" {
  (one, other) = (open_tab("/"), open_tab("/"))
  start_town(other, 3)
  play(other, [45, 44])
  play(one, [0])
  expect my_towns(one) == ["Much Wriggling, town 1 / The Fountain Plot / 1 move", town_3]
}

test "a tab that slept while its game was undone to the start and left keeps the town" {
  (awake, asleep) = (open_tab("/"), open_tab("/", browser: "asleep"))
  start_town(awake, 7)
  play(awake, [45])
  carry_over(awake, asleep, is_heard: false)
  asleep.reload()
  awake.click("Undo")
  for number in [12, 13] { start_town(awake, number) }
  carry_over(awake, asleep, is_heard: false)
  play(asleep, [0])
  expect asleep.is_visible("The game has moved on in another tab. Here’s how it stands.")
  play(asleep, [0])
  expect my_towns(asleep)[0] == town_7
}

test "a tab that slept through the deletion says only that, and builds nothing" {
  (awake, asleep) = (tab_in_town_3(), open_tab("/", browser: "asleep"))
  start_town(awake, 7)
  play(awake, [0])
  carry_over(awake, asleep, is_heard: false)
  asleep.reload()
  open_town(awake, "Upper Fidget, town 3")
  delete_town(awake, "Nether Twitching, town 7")
  carry_over(awake, asleep, is_heard: false)
  play(asleep, [1])
  expect asleep.is_visible(deleted) and asleep.count(css(".toast")) == 1
  expect my_towns(asleep) == [town_3]
}

test "in a shared town, the news of a deletion waits for the way back" {
  (one, other) = (tab_in_town_3(), open_tab("/"))
  one.visit(link_to(saved_game([45, 44], town: 3)))
  start_town(other, 7)
  delete_town(other, "Upper Fidget, town 3")
  expect one.is_visible("A shared town") and not one.is_visible(deleted)
  goes_back = each(true, false)
  one.click(if goes_back { "Back to my town" } else { "Play on from here" })
  expect one.is_visible(deleted) == goes_back
}

test "an empty town that only one tab still has can be opened there, and is then saved" {
  one = tab_in_town_3()
  start_town(one, 7)
  open_town(open_tab("/"), "Upper Fidget, town 3")
  open_town(one, "Nether Twitching, town 7")
  expect one.count(css(".unsaved")) == 0
  one.reload()
  expect one.is_visible("Nether Twitching")
}

test "what's saved stops growing, however many empty towns are left" {
  set_time_limit(120s)
  tab = open_tab("/")
  tab.set_frame_rate(4)
  sizes = [105, 5].map(count => {
    for _ in 0..count { start_town(tab, 7) }
    (tab.stored_keys(:local).size, tab.stored(:local, "game.removed")?.size)
  })

  expect sizes[0] == sizes[1] and sizes[0].0 == 3
}

type Deed = build | undo | start | open | delete

fn town_in(tab: BrowserTab) -> Text { tab.texts(css(".calendar .town"))[0] }

// A tab that has woken has to be in the town that it was left in, or else say that it was deleted.
fn expect_in_its_game(tab: BrowserTab, town: Str, gone: Set<Text>) {
  if not tab.is_visible(deleted) {
    expect town_in(tab) == town
    return
  }

  expect gone.has(town)
  while tab.count(css(".toast")) > 0 { tab.click(css(".toast:first-of-type button")) }
}

test "awake or asleep, a tab leaves its game only if that's deleted, and then it says so" {
  set_time_limit(240s)
  var rng = random.new(each(1..=6)), gone = Set<Text>()
  tabs = [0, 1, 2].map(number => open_tab("/", browser: "browser {number}"))
  for tab in tabs { tab.set_frame_rate(4) }
  var towns = tabs.map(town_in), turn = 0
  for step in 0..30 {
    if rng.below(2) == 0 { turn = rng.below(tabs.size) }
    tab = tabs[turn]

    // Listing the games wakes the tab.
    titles = my_towns(tab).map(row => "{row.cut_text(" / ").0}")
    expect_in_its_game(tab, towns[turn], gone)
    others = titles.filter(title => not title.starts_with(town_in(tab)))
    match (Deed.all[rng.below(Deed.all.size)], rng.choice(others)) {
      (:build, _) => play(tab, [45])
      (:undo, _) => if tab.is_enabled("Undo") { tab.click("Undo") }
      (:open, some(title)) => open_town(tab, title)
      (:delete, some(title)) => {
        delete_town(tab, title)
        gone.add(title.cut(',').0)
      }
      // Each of these towns has a name of its own.
      else => start_town(tab, step + 2)
    }

    towns[turn] = town_in(tab)
    for at, other in tabs {
      if at != turn { carry_over(tab, other, is_heard: at == 0) }
    }
  }

  listed = tabs.map(my_towns)
  for at, tab in tabs { expect_in_its_game(tab, towns[at], gone) }

  // No empty town is listed once every tab has left it.
  for row in listed[0].filter(row => row.ends_with("/ 0 moves")) {
    expect tabs.any(tab => row.starts_with(town_in(tab)))
  }
}
