// Two or more tabs in one browser, and what each may do to the games that the others are showing.
import random
import test_tabs { BrowserTab, css, in_row, open_blank_tab, open_tab, wait }
import ./helpers {
  answer, delete_town, each_rule_for_ties, everything_saved, first_term, fountain_town, label_of,
  link_to, look_at, my_towns, open_saved_game, open_town, play, press_delete, saved_game,
  saved_moves, start_town, third_town,
}
import ./rules/island { Plot }
import ./rules/ledger

with test_tabs

const deleted = "The game that this tab was showing was deleted in another tab."
const town_3 = "Upper Fidget, town 3 / The Fountain Plot / 2 moves"
const town_7 = "Nether Twitching, town 7 / The Fountain Plot / 1 move"

// The town's name and its commission.
fn heading(tab: BrowserTab) -> Text { tab.texts(css(".calendar .town, .commission h2")).join(", ") }

fn tab_in_town_3() -> BrowserTab {
  tab = open_tab("/")
  start_town(tab, 3)
  play(tab, [45, 44])
  tab
}

// A test can't put a tab to sleep, so each has its own browser, and the storage is carried over.
fn carry_over(from: BrowserTab, to: BrowserTab, is_heard: Bool) {
  keys = from.stored_keys(:local) + to.stored_keys(:local)
  for key in Set.of(keys) {
    to.store(:local, key, from.stored(:local, key), is_heard: is_heard)
  }
}

type Deed = build | undo | start | play_on | open | delete

// Playing in one game, or in games of their own.

test "two tabs take turns in the same game" {
  (one, other) = (open_tab("/"), open_tab("/"))
  play(one, [45])
  play(other, [45, 44])
  expect label_of(one, 45).starts_with("The Fairweathers")
  expect label_of(one, 44).starts_with("The Cobbolds")
}

test "a tab that slept through another's moves catches up, and doesn't save over them" {
  tab = open_tab("/")
  tab.store(:local, "game", saved_game(first_term[..5]), is_heard: false)
  play(tab, [45])
  expect tab.stored(:local, "game") == saved_game(first_term[..5])
  expect tab.is_visible("Election 1 of 4 in 5 turns")
  expect tab.is_visible("The game has moved on in another tab. Here’s how it stands.")
  play(tab, [45])
  expect saved_moves(tab) == [first_term[..5] + [45]]
}

test "whatever a player does, it changes only a game that they could see" {
  (deed, seen, newest) = (each(Deed.build, Deed.undo, Deed.start), each(1, 2), each(1, 2))
  edition = each_rule_for_ties()
  theirs = saved_game(first_term[..newest], edition: edition)
  tab = open_saved_game(first_term[..seen], edition: edition)
  tab.store(:local, "game", theirs, is_heard: false)
  match deed {
    :build => play(tab, [45])
    :undo => tab.click("Undo")
    else => {
      tab.click("New town")
      tab.click("Start")
    }
  }

  is_changed = tab.stored(:local, "game") != theirs
  expect is_changed == (seen == newest and deed != :start)
  expect is_changed or tab.count(css(".turn.past")) == if deed == :start { 0 } else { newest }
}

test "when another tab plays on from moves that this one couldn't save, both games are kept" {
  tab = open_saved_game([45])
  tab.set_storage_full(true)
  play(tab, [44])
  tab.set_storage_full(false)
  tab.store(:local, "game", saved_game([45, 46]), is_heard: each(true, false))
  play(tab, [48, 59])
  expect saved_moves(tab).last() == [45, 46] and saved_moves(tab)[0][..2] == [45, 44]
}

test "a tab can go on looking back while another plays, and stays in its game when that one leaves" {
  (one, other) = (open_saved_game(first_term[..3]), open_tab("/"))
  look_at(other, 2)
  play(one, [45])
  expect other.is_visible("Looking back: move 2 of 4")
  for _ in 0..3 { one.click("Undo") }
  play(one, [45, 44])
  expect other.is_visible("Today: move 3 of 3")
  look_at(other, 1)
  start_town(one, 77)
  play(one, [45, 44])
  expect other.is_visible("Looking back: move 1 of 3") and other.is_visible("Much Wriggling")
  other.reload()
  expect other.is_visible("Today: move 2 of 2") and other.is_visible("Nether Dither")
}

test "a link opens at its latest move, and my other tab's play doesn't disturb it" {
  (tab, other) = (open_saved_game(first_term[..3]), open_tab("/"))
  look_at(tab, 1)
  tab.visit(link_to(saved_game(first_term)))
  expect tab.is_visible("Today: move 10 of 10")
  look_at(tab, 2)
  start_town(other, 3)
  expect tab.is_visible("Looking back: move 2 of 10")
}

test "a tab that slept while another played and started a town loses neither game" {
  set_time_limit(120s)
  awake = open_saved_game(fountain_town[..12])
  play(awake, [89])
  start_town(awake, 3)
  play(awake, [45])

  asleep = open_blank_tab(browser: "asleep")
  asleep.store(:local, "game", saved_game(fountain_town[..12]))
  asleep.visit("/")
  expect label_of(asleep, 90) == "Vacant plot 91, in Conger"

  // A tab that wakes may hear what it missed just before it gets the click.
  (is_heard, is_clicked) = each((false, true), (true, true), (false, false))
  for (key, text) in everything_saved(awake) { asleep.store(:local, key, text, is_heard: is_heard) }
  if is_clicked { play(asleep, [90]) }
  expect everything_saved(asleep) == everything_saved(awake)
  expect my_towns(asleep) == [third_town, "Much Wriggling, town 1 / The Fountain Plot / 13 moves"]
}

// Leaving an empty town.

test "a tab keeps its empty town and commission when another tab leaves that town" {
  one = tab_in_town_3()
  one.click("New town")
  one.type("Town number", "7")
  one.click(css("#choose-markets"))
  one.click("Start")
  open_town(open_tab("/"), "Upper Fidget, town 3")
  expect heading(one) == "Nether Twitching, Market Forces" and not one.is_visible(deleted)
  play(one, [0])
  expect label_of(one, 0) == "The Underhills, 4 people for markets, in Adder"
  expect my_towns(one) == ["Nether Twitching, town 7 / Market Forces / 1 move", town_3]
}

test "a tab keeps its empty town while another plays on from a link and starts towns" {
  one = open_tab("/")
  start_town(one, 7)
  other = open_tab(link_to(saved_game([45, 44], town: 3)))
  other.click("Play on from here")
  for number in [12, 13] {
    expect one.is_visible("Nether Twitching")
    start_town(other, number)
  }

  play(other, [0])
  expect one.is_visible("Nether Twitching")
  play(one, [0])
  listed: List<Text> = [town_7, "Old Squirming, town 13 / The Fountain Plot / 1 move", town_3]
  expect my_towns(one) == listed and my_towns(other) == listed
}

test "a new player's first town stays when another tab starts one" {
  (one, other) = (open_tab("/"), open_tab("/"))
  start_town(other, 3)
  play(other, [45, 44])
  play(one, [0])
  expect my_towns(one) == ["Much Wriggling, town 1 / The Fountain Plot / 1 move", town_3]
}

test "a tab that slept while its game was undone to the start and left keeps the town" {
  (awake, asleep) = (open_tab("/"), open_tab("/", browser: "asleep"))
  start_town(awake, 7)
  play(awake, [45])
  carry_over(awake, asleep, is_heard: false)
  asleep.reload()
  awake.click("Undo")
  for number in [12, 13] { start_town(awake, number) }
  carry_over(awake, asleep, is_heard: false)
  play(asleep, [0])
  expect asleep.is_visible("The game has moved on in another tab. Here’s how it stands.")
  play(asleep, [0])
  expect my_towns(asleep)[0] == town_7
}

test "an empty town that only one tab still has can be opened there, and is then saved" {
  one = tab_in_town_3()
  start_town(one, 7)
  open_town(open_tab("/"), "Upper Fidget, town 3")
  open_town(one, "Nether Twitching, town 7")
  expect one.count(css(".unsaved")) == 0
  one.reload()
  expect one.is_visible("Nether Twitching")
}

// Deleting a game.

test "a tab says so when its game is deleted in another, whether or not that had a move" {
  one = tab_in_town_3()
  other = open_tab("/")
  start_town(one, 7)
  if each(true, false) {
    play(one, [0])
    other.reload()
    open_town(other, "Upper Fidget, town 3")
  }

  delete_town(other, "Nether Twitching, town 7")

  // The player may be a long while coming back to it.
  wait(10m)
  expect one.is_visible("Upper Fidget") and one.is_visible(deleted)
  expect my_towns(one) == [town_3] and not other.is_visible(deleted)
}

test "a tab that slept through the deletion says only that, and builds nothing" {
  (awake, asleep) = (tab_in_town_3(), open_tab("/", browser: "asleep"))
  start_town(awake, 7)
  play(awake, [0])
  carry_over(awake, asleep, is_heard: false)
  asleep.reload()
  open_town(awake, "Upper Fidget, town 3")
  delete_town(awake, "Nether Twitching, town 7")
  carry_over(awake, asleep, is_heard: false)
  play(asleep, [1])
  expect asleep.is_visible(deleted) and asleep.count(css(".toast")) == 1
  expect my_towns(asleep) == [town_3]
}

test "in a shared town, the news of a deletion waits for the way back" {
  (one, other) = (tab_in_town_3(), open_tab("/"))
  one.visit(link_to(saved_game([45, 44], town: 3)))
  start_town(other, 7)
  delete_town(other, "Upper Fidget, town 3")
  expect one.is_visible("A shared town") and not one.is_visible(deleted)
  goes_back = each(true, false)
  one.click(if goes_back { "Back to my town" } else { "Play on from here" })
  expect one.is_visible(deleted) == goes_back
}

test "a game isn't deleted if another tab has played it since the question was asked" {
  tab = open_saved_game([45])
  start_town(tab, 3)
  play(tab, [45])
  press_delete(tab, "Much Wriggling, town 1")
  tab.store(:local, "game", saved_game([45, 44]), is_heard: each(true, false))
  answer(tab, "Delete")
  expect saved_moves(tab).size == 2
  expect tab.is_visible("Another tab has just used that game, so nothing was done.")
}

test "a game that another tab has deleted can't be opened" {
  tab = open_saved_game([45])
  start_town(tab, 3)
  tab.click("My towns")
  tab.store(:local, "game", none, is_heard: false)
  tab.click(in_row("Much Wriggling, town 1", "Open"))
  expect tab.texts(css(".my-towns td strong")) == ["Upper Fidget, town 3"]
}

test "a tab whose game is deleted in another goes to the latest, and doesn't bring it back" {
  tab = open_saved_game([45])
  start_town(tab, 3)
  play(tab, [45, 44])
  open = tab.stored(:local, "game.open") else panic("no game is open")
  tab.store(:local, open, none, is_heard: false)
  play(tab, [46])
  expect tab.is_visible("Much Wriggling") and saved_moves(tab) == [[45]]
}

// Acting at random.

fn games_in(tab: BrowserTab) -> Map<Text, List<Plot>> {
  found =
    everything_saved(tab).filter_map(((key, text)) => (key, (try ledger.parse(try text)).moves))
  Map.of(found, pair => pair)
}

test "two tabs that sleep by turns lose no move but the one that's undone" {
  set_time_limit(240s)
  var rng = random.new(each(1, 2)), moves_made = 0
  tabs = [open_tab("/", browser: "one"), open_tab("/", browser: "other")]
  for tab in tabs { tab.set_frame_rate(4) }
  for _ in 0..50 {
    turn = rng.below(2)
    (tab, other) = (tabs[turn], tabs[1 - turn])
    (before, shown) = (games_in(tab), tab.count(css(".turn.past")))
    deed = [Deed.build, :undo, :start, :play_on, :open][max(rng.below(8) - 3, 0)]
    match deed {
      :build => if shown < 9 { play(tab, [rng.below(91)]) }
      :undo => if shown > 0 { tab.click("Undo") }
      :start => start_town(tab, 1)
      :play_on => if shown > 0 {
        look_at(tab, rng.below(shown))
        tab.click("Play on from here")
      }
      :open => if not before.is_empty() {
        tab.click("My towns")
        tab.click(
          css(".my-towns tbody tr:nth-child({1 + rng.below(before.size)}) button", text: "Open")
        )
      }
      :delete => panic("nothing is deleted in this test")
    }

    after = games_in(tab)
    for key, moves in before {
      now = after.get(key) else []
      if now == moves { continue }
      expect moves.size == shown
      if deed == :undo {
        expect now == moves[..shown - 1]
      } else {
        expect deed == :build and now[..now.size - 1] == moves
        moves_made += 1
      }
    }

    carry_over(tab, other, is_heard: rng.below(2) == 0)
  }

  expect moves_made >= 5
}

fn town_in(tab: BrowserTab) -> Text { tab.texts(css(".calendar .town"))[0] }

// A tab that has woken has to be in the town that it was left in, or else say that it was deleted.
fn expect_in_its_game(tab: BrowserTab, town: Str, gone: Set<Text>) {
  if not tab.is_visible(deleted) {
    expect town_in(tab) == town
    return
  }

  expect gone.has(town)
  while tab.count(css(".toast")) > 0 { tab.click(css(".toast:first-of-type button")) }
}

test "awake or asleep, a tab leaves its game only if that's deleted, and then it says so" {
  set_time_limit(240s)
  var rng = random.new(each(1..=6)), gone = Set<Text>()
  tabs = [0, 1, 2].map(number => open_tab("/", browser: "browser {number}"))
  for tab in tabs { tab.set_frame_rate(4) }
  var towns = tabs.map(town_in), turn = 0
  for step in 0..30 {
    if rng.below(2) == 0 { turn = rng.below(tabs.size) }
    tab = tabs[turn]

    // Listing the games wakes the tab.
    titles = my_towns(tab).map(row => "{row.cut_text(" / ").0}")
    expect_in_its_game(tab, towns[turn], gone)
    others = titles.filter(title => not title.starts_with(town_in(tab)))
    match ([Deed.build, :undo, :start, :open, :delete][rng.below(5)], rng.choice(others)) {
      (:build, _) => play(tab, [45])
      (:undo, _) => if tab.is_enabled("Undo") { tab.click("Undo") }
      (:open, some(title)) => open_town(tab, title)
      (:delete, some(title)) => {
        delete_town(tab, title)
        gone.add(title.cut(',').0)
      }
      // Each of these towns has a name of its own.
      else => start_town(tab, step + 2)
    }

    towns[turn] = town_in(tab)
    for at, other in tabs {
      if at != turn { carry_over(tab, other, is_heard: at == 0) }
    }
  }

  listed = tabs.map(my_towns)
  for at, tab in tabs { expect_in_its_game(tab, towns[at], gone) }

  // No empty town is listed once every tab has left it.
  for row in listed[0].filter(row => row.ends_with("/ 0 moves")) {
    expect tabs.any(tab => row.starts_with(town_in(tab)))
  }
}
