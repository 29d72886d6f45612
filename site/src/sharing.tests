import test_tabs { BrowserTab, css, open_tab, wait }
import ./helpers {
  each_rule_for_ties, everything_saved, first_term, fountain_town, leaders, link_to, look_at,
  my_towns, open_saved_game, open_town, play, read_the_news, saved_game, saved_moves, start_town,
  third_town, tied_term, town_shown, walled_off_term, ward_sizes,
}
import ./rules/editions { Edition }

with test_tabs

const refusal = "That link doesn’t hold a game"

// The address that was copied, without its site.
fn copied_link(tab: BrowserTab) -> Text {
  address = tab.copied() else panic("nothing was copied")
  expect address.starts_with("http")
  "/#{address.cut_text("/#").1 else panic("the link has no game")}"
}

// Another browser, whose only game is town 3 with one move.
fn friends_tab() -> BrowserTab {
  tab = open_tab("/", browser: "friend")
  start_town(tab, 3)
  play(tab, [45])
  tab
}

test "a link shows a friend the town, which they can leave or copy" {
  set_time_limit(120s)
  (edition, built) = each(
    (Edition.hall_ties, "8 parks and 12 fountains"),
    (Edition.cheapest_ties, "9 parks and 11 fountains"),
  )
  mine = open_saved_game(fountain_town, edition: edition)
  mine.click("Read the final report")
  mine.click(css("dialog button", text: "Copy link"))
  address = copied_link(mine)
  mine.click("Back to town")

  tab = friends_tab()
  tab.visit(address)
  expect tab.is_visible("A shared town") and town_shown(tab) == town_shown(mine)
  expect tab.attribute(css(".got .street"), "aria-label") == built
  expect my_towns(tab) == [third_town]
  tab.click("Back to my town")
  expect tab.is_visible("Upper Fidget") and not tab.is_visible("A shared town")
  tab.reload()
  expect tab.is_visible("Upper Fidget") and not tab.is_visible("A shared town")

  tab.visit(address)
  look_at(tab, 24)
  tab.click("Play on from here")
  listed: List<Text> = ["Much Wriggling, town 1 / The Fountain Plot / 24 moves", third_town]
  expect my_towns(tab) == listed and not tab.is_visible("A shared town")
  tab.reload()
  expect tab.is_visible("Today: move 24 of 24") and my_towns(tab) == listed
}

test "a shared town can be looked through, but not built on or undone, and nothing is saved" {
  tab = open_saved_game(first_term[..3])
  saved = everything_saved(tab)
  tab.visit(link_to(saved_game(first_term[..each(3, 10)], edition: each_rule_for_ties())))
  town = town_shown(tab)
  tab.hover(css("#plot-32"))
  expect tab.count(css(".planned")) == 0 and tab.is_disabled("Undo")
  play(tab, [32])
  tab.press("ctrl+z")
  tab.click("Watch")
  wait(7s)
  tab.reload()
  expect tab.is_visible("A shared town") and town_shown(tab) == town
  expect everything_saved(tab) == saved
}

test "a link that's cut short, unreadable or holds a forbidden move leaves me in my own town" {
  set_time_limit(120s)
  whole = link_to(saved_game(fountain_town))
  address = each(whole.first_bytes(whole.size - 1), link_to(saved_game([54, 54])), "/#e", "/#%E0%")
  tab = friends_tab()
  saved = everything_saved(tab)
  expect not tab.is_visible(refusal)
  tab.visit(address)
  expect tab.is_visible(refusal) and tab.is_visible("Upper Fidget") and tab.address() == "/"
  expect my_towns(tab) == [third_town] and everything_saved(tab) == saved
}

test "a link holds the whole game and its clerk, whichever move is showing" {
  mine = open_saved_game(walled_off_term, town: 4403, edition: :handovers_only)
  look_at(mine, 4)
  mine.click("Copy link")
  tab = open_tab(copied_link(mine), browser: "friend")
  expect ward_sizes(tab) == "2 9 7 9 8" and everything_saved(tab).is_empty()
  tab.click("Play on from here")
  tab.reload()
  expect ward_sizes(tab) == "2 9 7 9 8" and tab.is_enabled("Undo")
}

test "starting a town or opening one of mine leaves a shared town" {
  tab = open_saved_game([45])
  tab.visit(link_to(saved_game(first_term)))
  if each(true, false) { start_town(tab, 3) } else { open_town(tab, "1 move") }

  expect not tab.is_visible("A shared town") and tab.address() == "/"
  expect saved_moves(tab).last() == [45]
}

test "a link holds its game's rule for ties" {
  (edition, in_hand) =
    each((Edition.hall_ties, "Adder’s fountain"), (Edition.cheapest_ties, "Adder’s market"))
  mine = open_saved_game(tied_term, edition: edition)
  mine.click("Copy link")
  tab = open_tab(copied_link(mine), browser: "friend")
  expect tab.is_visible(in_hand) and town_shown(tab) == town_shown(mine)
}

test "a link is written just as it always has been" {
  mine = open_tab("/")
  play(mine, tied_term)
  read_the_news(mine)
  mine.click("Copy link")
  expect mine.is_visible("Link copied. It holds the whole game.")
  expect copied_link(mine)
    == "/#eyJudW1iZXIiOjEsImNvbW1pc3Npb24iOiJmb3VudGFpbnMiLCJtb3ZlcyI6WzU0LDg5LDg2LDE5LDksNTAsNzAs"
      + "NTUsNTYsNDFdLCJwb3dlcnMiOiJoYWxsX3RpZXMifQ"

  tab = open_tab(copied_link(mine), browser: "friend")
  expect tab.is_visible("A shared town") and ward_sizes(tab) == "6 7 7 8 7"
  expect leaders(tab) == "fountains parks parks markets parks"
}

test "playing a shared town again leaves it for a new game of my own" {
  tab = open_tab(link_to(saved_game(fountain_town, commission: "markets")))
  expect tab.is_visible("A shared town")
  tab.click("Read the final report")
  tab.click("Play it again")
  expect not tab.is_visible("A shared town") and tab.address() == "/"
  expect tab.is_visible("Much Wriggling") and tab.is_visible("Market Forces")
  expect tab.texts(css(".held h2")) == ["The Fairweathers"]
  expect my_towns(tab) == ["Much Wriggling, town 1 / Market Forces / 0 moves"]
}
