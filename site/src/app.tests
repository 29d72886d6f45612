import random
import test_tabs { BrowserTab, css, open_blank_tab, open_tab, wait }
import ./helpers {
  each_rule_for_ties, first_term, fountain_town, label_of, leaders, look_at, open_saved_game, play,
  saved_game, ward_sizes,
}
import ./remarks
import ./rules/commissions { Commission }
import ./rules/comparison
import ./rules/game { Game }
import ./rules/island { plots }
import ./words

with test_tabs

test "the first move goes as README.md says" {
  tab = open_tab("/")
  expect tab.is_visible("Much Wriggling") and ward_sizes(tab) == "2 2 2 2 2"
  expect tab.is_visible("The Fairweathers") and tab.is_visible("3 people for fountains")
  expect island.hex_of(45) == island.Hex { column: 0, row: 0 }
  expect label_of(tab, 45) == "Vacant plot 46, in Conger"
  expect leaders(tab) == "fountains parks parks markets markets"
  tab.hover(css("#plot-45"))
  expect tab.count(css(".pencil")) == 1 and tab.is_visible("If you built there")
  play(tab, [45])
  expect tab.texts(css(".desk q")) == ["A small correction."]
  expect tab.texts(css(".desk li")) == ["Conger (5) gives 2 people to Bootlace (2)."]
  expect tab.texts(css(".poll .ward-bootlace .votes")) == ["4 for parks"]
  expect leaders(tab) == "fountains parks fountains markets markets"
}

test "the page and the newspaper's table fit a phone" {
  set_time_limit(120s)
  tab = open_saved_game(first_term, edition: each_rule_for_ties())
  tab.resize(360, 740)
  expect not tab.overflows_horizontally(css("html"))
  tab.click("Results of election 1")
  wait(1s)
  (paper, returns) = (tab.bounding_box(css("dialog")), tab.bounding_box(css("dialog table")))
  expect returns.x + returns.width <= paper.x + paper.width <= 360.0
}

test "each plot's button lies over its place in the drawing" {
  tab = open_saved_game([])
  for plot in [0, 50, 90] {
    (button, peg) = (tab.bounding_box(css("#plot-{plot}")), tab.bounding_box(css("#lot-{plot}")))
    expect (button.x + button.width / 2.0 - peg.x - peg.width / 2.0).abs() < 1.0
    expect (button.y + button.height / 2.0 - peg.y - peg.height / 2.0).abs() < 1.0
  }
}

test "random clicks and keys don't break the page, on either side of an election" {
  set_time_limit(120s)
  tab = open_saved_game(first_term[..each(0, 9)], edition: each_rule_for_ties())
  tab.set_frame_rate(4)
  tab.run_random_steps(80)
}

// A tab of 1280 by 650 that has this game saved.
fn small_window(game: Str) -> BrowserTab {
  tab = open_blank_tab()
  tab.store(:local, "game", game)
  tab.resize(1280, 650)
  tab.visit("/")
  tab
}

fn bottom(tab: BrowserTab, selector: Str) -> F64 {
  tab.bounding_boxes(css(selector)).map(box => box.y + box.height).max()
    else panic("nothing matches")
}

test "at 1280 by 650, the verdict, the minutes and the timeline all fit" {
  set_time_limit(120s)
  (commission, edition) = (each("fountains", "fairness"), each_rule_for_ties())
  tab = small_window(saved_game(fountain_town, commission: commission, edition: edition))
  for move in [0, 7, 10, 25, 40, 60] {
    look_at(tab, move)
    expect bottom(tab, ".panel, .board") <= 650.0 and not tab.overflows_horizontally(css("html"))
  }
}

test "the timeline's slider stays where it is while it's moved" {
  set_time_limit(120s)
  tab = open_saved_game(fountain_town, edition: each_rule_for_ties())
  for (width, height) in [(1280, 650), (1070, 700), (800, 1000), (360, 740)] {
    tab.resize(width, height)
    places = [60, 59, 40, 24, 0].map(move => {
      look_at(tab, move)
      tab.bounding_box("Move").y - tab.bounding_box(css("h1")).y
    })

    expect places.all(place => (place - places[0]).abs() < 2.0)
  }
}

test "at 1280 by 650, there's room for five minutes under a full line of tiles" {
  moves = [19, 11, 12, 18, 20, 27, 28, 5, 10, 17]
  tab = small_window(saved_game(moves, town: 19, edition: each_rule_for_ties()))
  expect tab.count(css(".desk li")) == 5 and bottom(tab, ".desk") <= 650.0
}

const two_redrawings: List<Int> = [
  67, 66, 65, 56, 57, 74, 73, 76, 75, 58, 17, 47, 83, 81, 44, 55, 82,
]

const six_changes: List<Int> = [0, 1, 7, 6, 13, 14, 15, 21, 23, 24, 9, 16, 34, 55, 22, 3]
const full_ward: List<Int> = [0, 3, 1, 4, 7, 6, 8, 9, 5, 12]

test "at 1280 by 650, the page fits with long minutes, or with a full ward's building in hand" {
  set_time_limit(120s)
  (number, moves, changes, part, ending) = each(
    (6041, two_redrawings, 3, ".desk li:last-child", "Earthworm from 11 to 9."),
    (900, six_changes, 6, ".desk li:last-child", "Adder (12) gives 3 people to Conger (6)."),
    (6, full_ward, 4, ".held p:not(.note)", "The ward is full, so build it anywhere"),
  )
  tab = small_window(saved_game(moves, town: number))
  expect tab.count(css(".desk li")) == changes and tab.texts(css(part))[0].ends_with(ending)
  expect bottom(tab, ".page, .desk") <= 650.0
}

type Means = wheel | keys | finger

test "minutes that don't fit can be read to their end, and the next begin at their top" {
  set_time_limit(120s)
  (number, moves) = each((6041, two_redrawings), (900, six_changes))
  tab = small_window(saved_game(moves, town: number))
  (minutes, top) = (css("#minutes"), tab.bounding_boxes(css(".desk li"))[0].y)
  expect bottom(tab, ".desk li") > bottom(tab, "#minutes") + 1.0
  match Means.all[each(0..Means.all.size)] {
    :wheel => tab.scroll_by(minutes, 0.0, 100.0)
    :keys => {
      tab.press_in(css("#plot-45"), "shift+tab")
      expect tab.is_focused(minutes)
      tab.press("end")
    }
    :finger => {
      tab.finger_down(minutes, 100.0, 70.0)
      tab.finger_move(minutes, 100.0, 0.0)
      tab.finger_up()
    }
  }

  expect test_tabs.becomes_true(5s, () => bottom(tab, ".desk li") <= bottom(tab, "#minutes") + 1.0)
  look_at(tab, moves.size - 1)
  look_at(tab, moves.size)
  expect tab.bounding_boxes(css(".desk li"))[0].y == top
}

// A moment in a game, with how many letters the clerk's minutes and the verdict then have.
data Position { number: Int, moves: List<Int>, minutes: Int, verdict: Int, is_ward_full: Bool }

// Every position in a game whose tiles are packed together, which makes the most work for the
// clerk.
fn packed_game(number: Int) -> List<Position> {
  var rng = random.new(number), played = Game(number), moves = List<Int>(), found = List<Position>()
  corner = rng.below(island.plot_count)
  nearest_first = plots.sorted_by(plot => island.distance(plot, corner))
  while not played.is_over() {
    open = nearest_first.filter(plot => played.objection_to(plot) is none)
    plot = open[rng.below(min(open.size, 4))]
    played.play(plot)
    moves.push(plot)
    found.push(Position {
      number,
      moves,
      minutes: played.amendments.sum(amendment => remarks.minute(amendment).size),
      verdict: words.verdict(comparison.compare(played)).size,
      is_ward_full: not played.orders.is_empty() and played.building_site() is none,
    })
  }

  found
}

test "at 1280 by 650, the page fits at the wordiest moves of 300 packed games" {
  set_time_limit(300s)
  positions = List.filled_by(300, at => at + 1).flat_map(packed_game)
  by_minutes = positions.sorted_by(position => -position.minutes)
  wordiest = by_minutes[..6]
    + by_minutes.filter(position => position.is_ward_full)[..3]
    + positions.sorted_by(position => -position.verdict)[..3]
  for at, position in wordiest {
    commission = Commission.all[at % 3].name
    tab = small_window(saved_game(position.moves, town: position.number, commission: commission))
    expect tab.is_visible("Today: move {position.moves.size} of {position.moves.size}")
    expect bottom(tab, ".page, .panel") <= 650.0 and not tab.overflows_horizontally(css("html"))
    tab.close()
  }
}

test "on a small phone, the buttons and My towns stay on the screen" {
  set_time_limit(120s)
  tab = open_saved_game(first_term, edition: each_rule_for_ties())
  tab.resize(320, 640)
  look_at(tab, 3)
  tab.click("My towns")
  for box in tab.bounding_boxes(css(".masthead button, .timeline button, dialog, dialog button")) {
    expect box.x >= 0.0 and box.x + box.width <= 320.0
  }
}
