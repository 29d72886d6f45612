// Steps and questions that the page's tests share.
import test_tabs { BrowserTab, css, open_blank_tab, wait }

// The first ten moves of a game in town 1. They leave these households in each ward:
//
//   Adder      Zellers (2 for parks), Novaks (2 for markets), Dunwoodys (2 for fountains)
//   Bootlace   Twiggs (2 for parks), Mensahs (2 for markets), Fairweathers (3 for fountains)
//   Conger     Budges and Yeos (4 for parks), Cobbolds and Fiddlers (3 for fountains)
//   Dachshund  Pintos, Bagshaws and Bellwethers (8 for markets)
//   Earthworm  Pembles and Larkins (7 for parks)
pub const first_term: List<Int> = [48, 59, 79, 39, 58, 80, 38, 22, 31, 71]

// All but the last move of a game in town 1, in which the fountains' minority wins.
pub const fountain_plot: List<Int> = [
  53, 62, 31, 57, 63, 73, 51, 32, 33, 74, 15, 48, 75, 54, 52,
  16, 37, 38, 66, 43, 58, 49, 24, 41, 65, 25, 44, 82, 81, 40,
  23, 13, 88, 14, 89, 28, 21, 61, 59, 83, 10, 26, 77, 79, 6,
  76, 27, 69, 9, 1, 36, 68, 7, 39, 17, 3, 46, 60, 70,
]

// What the page saves for town 1, once these moves have been made.
pub fn saved_game(moves: [Int], commission: Str = "fountains") -> Text {
  listed = moves.map(plot => "{plot}").join(",")
  `{"number":1,"commission":"` + commission + `","moves":[` + listed + "]}"
}

pub fn open_saved_game(moves: [Int], commission: Str = "fountains") -> BrowserTab {
  tab = open_blank_tab()
  tab.store(:local, "game", saved_game(moves, commission: commission))
  tab.visit("/")
  tab
}

pub fn play(tab: BrowserTab, moves: [Int]) {
  for plot in moves { tab.click(css("#plot-{plot}")) }
}

pub fn label_of(tab: BrowserTab, plot: Int) -> Text {
  tab.attribute(css("#plot-{plot}"), "aria-label") else panic("a plot has no label")
}

// Waits for the dialog that follows an election, closes it, and returns what it said.
pub fn read_the_news(tab: BrowserTab) -> ignorable Text {
  wait(1s)
  said = tab.texts(css("dialog"))[0]
  tab.click("Back to town")
  said
}
