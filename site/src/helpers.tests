// Steps and questions that the page's tests share. Every test counts plots from 0, as saved games
// and the plots' ids do, so the number in a plot's label is one more.
import codec
import test_tabs { BrowserTab, css, in_row, open_blank_tab, open_tab, wait }
import ./rules/editions { Edition }
import ./rules/entry

// The first ten moves of a game in town 1. They leave these households in each ward:
//
//   Adder      Zellers (2 for parks), Novaks (2 for markets), Dunwoodys (2 for fountains)
//   Bootlace   Twiggs (2 for parks), Mensahs (2 for markets), Fairweathers (3 for fountains)
//   Conger     Budges and Yeos (4 for parks), Cobbolds and Fiddlers (3 for fountains)
//   Dachshund  Pintos, Bagshaws and Bellwethers (8 for markets)
//   Earthworm  Pembles and Larkins (7 for parks)
pub const first_term: List<Int> = [48, 59, 79, 39, 58, 80, 38, 22, 31, 71]

// Ten moves in town 1 that leave Adder and Dachshund tied. The cheaper building loses both ties.
pub const tied_term: List<Int> = [54, 89, 86, 19, 9, 50, 70, 55, 56, 41]

// A whole game in town 1, a term to a line. It wins all three rosettes of The Fountain Plot.
pub const fountain_town: List<Int> = [
  54, 44, 35, 81, 55, 46, 37, 57, 48, 45, 27, 38, 89, 64, 43,
  32, 88, 50, 73, 65, 82, 75, 53, 80, 36, 16, 39, 58, 63, 6,
  13, 59, 41, 71, 49, 19, 90, 15, 18, 52, 23, 11, 76, 70, 14,
  68, 83, 34, 33, 51, 5, 25, 0, 12, 7, 17, 28, 77, 86, 40,
]

// Ten moves in town 4403. A clerk who can't redraw leaves the wards with 2, 9, 7, 9 and 8.
pub const walled_off_term: List<Int> = [80, 72, 87, 79, 73, 81, 71, 78, 88, 63]

// A game's text, with no seal. It has today's rules, unless a test asks for an older edition.
pub fn saved_game(
  moves: [Int],
  town: Int = 1,
  commission: Str = "fountains",
  edition: Edition = editions.latest,
) -> Text {
  // These are spelled out as each edition's page wrote them, so that a change to them is noticed.
  powers = match edition {
    :handovers_only => ""
    :cheapest_ties => `,"powers":"full"`
    :hall_ties => `,"powers":"hall_ties"`
  }

  listed = moves.map(plot => "{plot}").join(",")
  "\{\"number\":{town},\"commission\":\"{commission}\",\"moves\":[{listed}]{powers}}"
}

// Runs a test twice, on a game of today's and on an older one.
pub fn each_rule_for_ties() -> Edition { each(Edition.hall_ties, Edition.cheapest_ties) }

pub fn open_saved_game(
  moves: [Int],
  town: Int = 1,
  commission: Str = "fountains",
  edition: Edition = editions.latest,
) -> BrowserTab {
  tab = open_blank_tab()
  tab.store(:local, "game", saved_game(moves, town: town, commission: commission, edition: edition))
  tab.visit("/")
  tab
}

pub fn link_to(game: Str) -> Text { "/#{codec.base64_url(game)}" }

pub fn play(tab: BrowserTab, moves: [Int]) {
  for plot in moves { tab.click(css("#plot-{plot}")) }
}

pub fn label_of(tab: BrowserTab, plot: Int) -> Text {
  tab.attribute(css("#plot-{plot}"), "aria-label") else panic("a plot has no label")
}

// Waits for the dialog that follows an election, closes it, and returns what it said.
pub fn read_the_news(tab: BrowserTab) -> ignorable Text {
  wait(1s)
  said = tab.texts(css("dialog"))[0]
  tab.click("Back to town")
  said
}

pub fn look_at(tab: BrowserTab, move: Int) { tab.type("Move", "{move}") }

// How many people each ward has, from Adder to Earthworm.
pub fn ward_sizes(tab: BrowserTab) -> Text { tab.texts(css(".poll .name b")).join(" ") }

// What's winning each ward in the poll, from Adder to Earthworm.
pub fn leaders(tab: BrowserTab) -> Text {
  tab.texts(css(".poll .leader")).join(" ").replace(" win", "")
}

// What each ward chose, by the newspaper that's open.
pub fn winners(tab: BrowserTab) -> Text {
  tab.texts(css(".winners .sr-only")).join(", ").replace("chose a ", "")
}

// All that's said by the map, the panels and the calendar. The plots' labels are taken from the
// screen, which is much quicker than asking for each.
pub fn town_shown(tab: BrowserTab) -> List<Text> {
  screen = tab.screen()
  labels = screen.split('[')
    .list()
    .map(part => "{part.cut(']').0}")
    .filter(label => label.contains(", in "))
  expect labels.size == 91
  labels + tab.texts(css(".calendar, .column .panel, .lots .house"))
}

// Each key that the browser holds, with its text.
pub fn everything_saved(tab: BrowserTab) -> List<(Text, Text?)> {
  tab.stored_keys(:local).map(key => (key, tab.stored(:local, key)))
}

// The moves of each readable game that the browser holds, the most recently changed first.
pub fn saved_moves(tab: BrowserTab) -> List<List<Int>> {
  everything_saved(tab)
    .filter_map(((_, text)) => entry.parse(try text))
    .sorted_by(found => -found.changed)
    .map(found => found.ledger.moves.map(plot => Int(plot)))
}

pub fn start_town(tab: BrowserTab, number: Int) {
  tab.click("New town")
  tab.type("Town number", "{number}")
  tab.click("Start")
}

// A tab in which this town has been started, and these moves played.
pub fn town_with(number: Int, moves: [Int]) -> BrowserTab {
  tab = open_tab("/")
  start_town(tab, number)
  play(tab, moves)
  tab
}

// The rows of My towns, which is opened and closed again.
pub fn my_towns(tab: BrowserTab) -> List<Text> {
  tab.click("My towns")
  cells = tab.texts(css(".my-towns td"))
  tab.click("Back to town")
  cells.chunks(4).filter(row => row.size == 4).map(row => row[..3].join(" / "))
}

pub fn open_town(tab: BrowserTab, town: Str) {
  tab.click("My towns")
  tab.click(in_row(town, "Open"))
}

// Leaves the page waiting for an answer.
pub fn press_delete(tab: BrowserTab, town: Str) {
  tab.click("My towns")
  tab.click(in_row(town, "Delete"))
}

pub fn answer(tab: BrowserTab, button: Str) { tab.click(css(".confirm button", text: button)) }

pub fn delete_town(tab: BrowserTab, town: Str) {
  press_delete(tab, town)
  answer(tab, "Delete")
  tab.click("Back to town")
}

pub const finished_town = "Much Wriggling, town 1 / The Fountain Plot / 3 rosettes"
pub const third_town = "Upper Fidget, town 3 / The Fountain Plot / 1 move"
