// What one tab may do to the game that another is showing.
import codec
import test_tabs { BrowserTab, css, in_row, open_tab, wait }
import ./helpers { label_of, my_towns, play, start_town }

with test_tabs

const deleted = "The game that this tab was showing was deleted in another tab."
const town_3 = "Upper Fidget, town 3 / The Fountain Plot / 2 moves"
const town_7 = "Nether Twitching, town 7 / The Fountain Plot / 1 move"

fn link_to_town_3() -> Text {
  game = `{"number":3,"commission":"fountains","moves":[45,44],"powers":"hall_ties"}`
  "/#{codec.base64_url(game)}"
}

// The town's name and its commission.
fn heading(tab: BrowserTab) -> Text { tab.texts(css(".calendar .town, .commission h2")).join(", ") }

fn tab_in_town_3() -> BrowserTab {
  tab = open_tab("/")
  start_town(tab, 3)
  play(tab, [45, 44])
  tab
}

fn open_town(tab: BrowserTab, town: Str) {
  tab.click("My towns")
  tab.click(in_row(town, "Open"))
}

fn delete_town(tab: BrowserTab, town: Str) {
  tab.click("My towns")
  tab.click(in_row(town, "Delete"))
  tab.click(css(".confirm button", text: "Delete"))
  tab.click("Back to town")
}

test "a tab keeps its empty town and commission when another tab leaves that town" {
  one = tab_in_town_3()
  one.click("New town")
  one.type("Town number", "7")
  one.click(css("#choose-markets"))
  one.click("Start")
  open_town(open_tab("/"), "Upper Fidget, town 3")
  expect heading(one) == "Nether Twitching, Market Forces" and not one.is_visible(deleted)
  play(one, [0])
  expect label_of(one, 0) == "The Underhills, 4 people for markets, in Adder"
  expect my_towns(one) == ["Nether Twitching, town 7 / Market Forces / 1 move", town_3]
}

test "a tab keeps its empty town while another plays on from a link and starts towns" {
  one = open_tab("/")
  start_town(one, 7)
  other = open_tab(link_to_town_3())
  other.click("Play on from here")
  for number in [12, 13] {
    expect one.is_visible("Nether Twitching")
    start_town(other, number)
  }

  play(other, [0])
  expect one.is_visible("Nether Twitching")
  play(one, [0])
  listed: List<Text> = [town_7, "Old Squirming, town 13 / The Fountain Plot / 1 move", town_3]
  expect my_towns(one) == listed and my_towns(other) == listed
}

test "a tab says so when its game is deleted in another, whether or not that had a move" {
  one = tab_in_town_3()
  other = open_tab("/")
  start_town(one, 7)
  if each(true, false) {
    play(one, [0])
    other.reload()
    open_town(other, "Upper Fidget, town 3")
  }

  delete_town(other, "Nether Twitching, town 7")

  // The player may be a long while coming back to it.
  wait(10m)
  expect one.is_visible("Upper Fidget") and one.is_visible(deleted)
  expect my_towns(one) == [town_3] and not other.is_visible(deleted)
}
