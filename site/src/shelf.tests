import random
import test_tabs { BrowserTab, css, open_blank_tab, open_tab }
import ./helpers {
  carry_over, each_rule_for_ties, everything_saved, fountain_town, leaders, look_at, my_towns, play,
  saved_game, start_town,
}
import ./rules/entry { Entry }
import ./rules/ledger

with test_tabs

fn games_in(tab: BrowserTab) -> Map<Text, List<Plot>> {
  found =
    everything_saved(tab).filter_map(((key, text)) => (key, (try ledger.parse(try text)).moves))
  Map.of(found, pair => pair)
}

type Deed = build | undo | start | play_on | open

test "two tabs that sleep by turns lose no move but the one that's undone" {
  set_time_limit(240s)
  var rng = random.new(each(1, 2)), moves_made = 0
  tabs = [open_tab("/", browser: "one"), open_tab("/", browser: "other")]
  for tab in tabs { tab.set_frame_rate(4) }
  for _ in 0..50 {
    turn = rng.below(2)
    (tab, other) = (tabs[turn], tabs[1 - turn])
    (before, shown) = (games_in(tab), tab.count(css(".turn.past")))
    deed = Deed.all[max(rng.below(8) - 3, 0)]
    match deed {
      :build => if shown < 9 { play(tab, [rng.below(91)]) }
      :undo => if shown > 0 { tab.click("Undo") }
      :start => start_town(tab, 1)
      :play_on => if shown > 0 {
        look_at(tab, rng.below(shown))
        tab.click("Play on from here")
      }
      :open => if not before.is_empty() {
        tab.click("My towns")
        tab.click(
          css(".my-towns tbody tr:nth-child({1 + rng.below(before.size)}) button", text: "Open")
        )
      }
    }

    after = games_in(tab)
    for key, moves in before {
      now = after.get(key) else []
      if now == moves { continue }
      expect moves.size == shown
      if deed == :undo {
        expect now == moves[..shown - 1]
      } else {
        expect deed == :build and now[..now.size - 1] == moves
        moves_made += 1
      }
    }

    carry_over(tab, other, is_heard: rng.below(2) == 0)
  }

  expect moves_made >= 5
}

test "200 finished games are all kept and listed, and the open one can be played" {
  set_time_limit(240s)
  finished = ledger.parse(saved_game(fountain_town, edition: each_rule_for_ties()))
    else panic("that isn't a game")
  tab = open_blank_tab()
  for number in 1..=200 {
    tab.store(:local, "game/{number}", Entry(finished, number).text())
  }

  tab.visit("/")
  tab.click("Undo")
  tab.click("My towns")
  expect tab.is_visible("1–25 of 200") and tab.texts(css(".my-towns td"))[2] == "59 moves"
  tab.click(css(".my-towns nav button", text: "8"))
  expect tab.is_visible("176–200 of 200") and tab.count(css("td", text: "3 rosettes")) == 25
}

test "a game that was taken on trust is reported if it turns out to break the rules" {
  broken = Entry(Ledger { ..Ledger(1, :markets), moves: [45, 45] }, 1).text()
  tab = open_blank_tab()
  tab.store(:local, "game/broken", broken)
  tab.visit("/")
  expect tab.is_visible("Your saved game couldn’t be read, so this is a new one.")
  play(tab, [44])
  expect tab.is_visible("Today: move 1 of 1") and tab.stored(:local, "game/broken") == broken
}

test "of two games that earlier pages saved, the later one shows, and each keeps its rule for ties" {
  game = `{"number":1,"commission":"fountains","moves":[54,89,86,19,9,50,70,55,56,41],`
  (earlier_key, later_key) = each(("game/a", "game/b"), ("game/b", "game/a"))
  tab = open_blank_tab()
  tab.store(:local, earlier_key, game + `"powers":"full","changed":7,"seal":3201000152}`)
  tab.store(:local, later_key, game + `"powers":"hall_ties","changed":11,"seal":2927492313}`)
  tab.visit("/")
  expect leaders(tab) == "fountains parks parks markets parks"
  row = "Much Wriggling, town 1 / The Fountain Plot / 10 moves"
  expect my_towns(tab) == [row, row]
  tab.click("My towns")
  tab.click(css(".my-towns tbody tr:nth-child(2) button", text: "Open"))
  expect leaders(tab) == "markets parks parks parks parks"
}
