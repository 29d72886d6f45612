import test_tabs { css, open_tab, wait }
import ../helpers {
  each_rule_for_ties, first_term, fountain_town, label_of, leaders, open_saved_game, play,
  read_the_news, start_town, tied_term, winners,
}

with test_tabs

test "the paper reports each ward's votes, and they add up" {
  tab = open_tab("/")
  play(tab, first_term)
  wait(1s)
  expect tab.texts(css("dialog td"))
      .filter(cell => not cell.is_empty())
      .chunks(5)
      .map(cells => cells.join(" "))
    == [
      "Adder 2 2 2 6",
      "Bootlace 2 2 3 7",
      "Conger 4 0 3 7",
      "Dachshund 0 8 0 8",
      "Earthworm 7 0 0 7",
      "Whole town 15 12 8 35",
    ]
  expect tab.texts(css(".winners li"))[..2]
    == ["Adder chose a fountain", "Bootlace chose a fountain"]
  expect tab.count(css(".winners .ward-bootlace .building.wish-fountain")) == 1
  expect tab.texts(css("dialog .won")) == ["2", "3", "4", "8", "7", "15"]
  expect tab.is_visible("Adder was tied, and the Dunwoodys, nearest the hall, chose a fountain.")
}

test "the paper names the households that settled the ties, as the preview had them" {
  tab = open_tab("/")
  start_town(tab, 1)
  play(tab, tied_term[..9])
  tab.hover(css("#plot-41"))
  expect leaders(tab) == "fountains parks parks markets parks"
  play(tab, [41])
  wait(1s)
  expect winners(tab) == "fountain, park, park, market, park" and tab.is_visible("Adder’s fountain")
  cells = tab.texts(css("dialog td"))
  expect cells[..4] == ["Adder", "0", "3", "3"] and cells[15..19] == ["Dachshund", "4", "4", "0"]
  expect cells[5..9] == ["Bootlace", "4", "3", "0"]
  expect Wish.all.map(wish => tab.count(css("dialog .won.wish-{wish.name}"))) == [4, 1, 1]
  expect tab.texts(css("dialog .note")) == [
    "Adder was tied, and the Dunwoodys, nearest the hall, chose a fountain. "
      + "Dachshund was tied, and the Pintos, nearest the hall, chose a market.",
  ]

  // A lodger ends Adder's tie in the poll, but not in the paper.
  paper = read_the_news(tab)
  play(tab, [7])
  expect label_of(tab, 8) == "The Dunwoodys, 2 people for fountains and a lodger, in Adder"
  tab.click("Results of election 1")
  expect read_the_news(tab) == paper
}

test "in a game from before ties were settled at the hall, the treasurer still settles them" {
  tab = open_saved_game(first_term[..9], edition: :cheapest_ties)
  play(tab, first_term[9..])
  wait(1s)
  expect winners(tab) == "park, fountain, park, market, park"
  expect tab.is_visible("Adder was tied, and the treasurer found a park cheaper.")
}

test "an old paper can be read again, and later lodgers don't change it" {
  tab = open_tab("/")
  expect tab.is_disabled("Results of election 1")
  play(tab, first_term)
  paper = read_the_news(tab)
  play(tab, [32])
  tab.click("Results of election 1")
  expect read_the_news(tab) == paper
}

test "each ballot box opens its own election's paper" {
  tab = open_saved_game(fountain_town[..59], edition: each_rule_for_ties())
  tab.click("Results of election 1")
  expect tab.texts(css("dialog td"))[25..] == ["Whole town", "15", "12", "8", "35"]
}

test "a hasty click doesn't place a building before the results are out" {
  tab = open_tab("/")
  play(tab, first_term + [32])
  expect label_of(tab, 32).starts_with("Vacant")
}

test "undoing the tenth move calls off the election and its paper" {
  tab = open_tab("/")
  play(tab, first_term)
  tab.click("Undo")
  expect tab.is_visible("Election 1 of 4 in 1 turn")
  wait(2s)
  play(tab, [0])
  expect tab.count(css("dialog")) == 0
  wait(1s)
  expect tab.count(css("dialog")) == 1
}

// Counts a ward's votes as a player could, from the numbers and roofs of the houses on the map.
fn votes_on_map(tab: test_tabs.BrowserTab, labels: [Text], ward: Ward, wish: Wish) -> Int {
  var houses = List<Text>()
  for plot, label in labels {
    if label.replace(", settles the tie", "").ends_with("in {ward.title}") {
      houses.push("#lot-{plot} .house.wish-{wish.name}")
    }
  }

  tab.texts(css(houses.join(", "))).sum(size => size.to_int() else panic("a house has no number"))
}

test "through a whole game, each paper agrees with the houses on the map" {
  set_time_limit(120s)
  tab = open_tab("/")
  tab.set_frame_rate(4)
  for move, plot in fountain_town[..59] {
    play(tab, [plot])
    if move % 15 != 9 { continue }
    wait(1s)
    expect tab.texts(css(".dateline span"))[0].lower_ascii() == "election {move / 15 + 1} of 4"
    printed = tab.texts(css("dialog td"))
    tab.click("Back to town")

    labels = List.filled_by(91, at => label_of(tab, at))
    for at, ward in Ward.all {
      counted = Wish.all.map(wish => "{votes_on_map(tab, labels, ward, wish)}")
      expect printed[at * 5 + 1..at * 5 + 4] == counted
    }
  }
}

// In town 1, these moves leave parks and markets with 26 votes each at the second election.
const tied_town: List<Int> = [
  39, 26, 79, 36, 68, 71, 23, 74, 69, 63, 24, 48, 88, 62, 53,
  52, 75, 11, 43, 60, 56, 28, 57, 61, 70,
]

test "the paper underlines nothing for the whole town when that's tied" {
  tab = open_saved_game(tied_town)
  tab.click("Results of election 1")
  expect tab.texts(css("dialog td"))[25..29] == ["Whole town", "15", "12", "8"]
  expect tab.texts(css("dialog tbody tr:last-child .won")) == ["15"]
  expect tab.texts(css("dialog tbody tr:nth-child(2) .won")) == ["4"]
  expect tab.count(css("dialog tbody tr:nth-child(2) .won.wish-fountain")) == 1
  expect read_the_news(tab).contains("Bootlace was tied")

  tab.click("Results of election 2")
  expect tab.texts(css("dialog td"))[25..29] == ["Whole town", "26", "26", "14"]
  expect tab.texts(css("dialog .won")) == ["9", "8", "9", "14", "12"]
}

test "nor does it in a game from before ties were settled at the hall" {
  // Bootlace's building is a park here, so it's put where it brings no more lodgers.
  tab = open_saved_game(tied_town[..11] + [49] + tied_town[12..], edition: :cheapest_ties)
  tab.click("Results of election 2")
  expect tab.texts(css("dialog td"))[25..29] == ["Whole town", "26", "26", "14"]
  expect tab.count(css("dialog tbody tr:last-child .won")) == 0
    and tab.count(css("dialog .won")) == 5
}

expect whole_town(Tally { parks: 5, markets: 5, fountains: 5 }).winner is none
expect whole_town(Tally { parks: 4, markets: 5, fountains: 5 }).winner is none
expect whole_town(Tally { parks: 4, markets: 4, fountains: 5 }).winner == :fountain
