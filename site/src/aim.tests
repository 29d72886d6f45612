import random
import test_tabs { BrowserTab, css, open_blank_tab, open_tab, wait }
import ./helpers { label_of, leaders, open_saved_game, play, tied_term, winners }

with test_tabs

test "pointing at a plot shows what building there then does" {
  tab = open_tab("/")
  tab.hover(css("#plot-45"))
  expect tab.is_visible("If you built there") and tab.count(css("#lot-45 .planned")) == 1
  expect tab.count(css(".pencil circle")) == 2
  expect tab.count(css(".ward-bootlace > #dab-57, .ward-bootlace > #dab-67")) == 2
  promised: List<Text> = ["Adder 2", "Bootlace 4", "Conger 3", "Dachshund 2", "Earthworm 2"]
  expect tab.texts(css(".poll .name")) == promised
  expect tab.count(css("#lot-84 .hall.wish-fountain")) == 1
  penciled = tab.attribute(css(".pencil path"), "d")

  play(tab, [45])
  wait(3s)
  expect tab.attribute(css(".ward-bootlace > .body"), "d") == penciled
  expect tab.is_visible("If they voted today") and tab.count(css(".pencil, .planned")) == 0
  expect tab.texts(css(".poll .name")) == promised
}

test "the preview goes when the pointer leaves, and nothing has been built" {
  tab = open_tab("/")
  before = tab.screen()
  tab.hover(css("#plot-45"))
  tab.hover(css("h1"))
  expect tab.screen() == before and tab.count(css(".pencil, .planned")) == 0
}

test "a finger tries a plot with one tap, and builds with a second on the same plot" {
  tab = open_blank_tab()
  tab.add_touch_screen()
  tab.visit("/")
  tab.tap(css("#plot-44"))
  tab.tap(css("#plot-45"))
  expect tab.is_visible("Election 1 of 4 in 10 turns") and tab.count(css("#lot-45 .planned")) == 1
  tab.tap(css("#plot-45"))
  expect label_of(tab, 45).starts_with("The Fairweathers")
  expect label_of(tab, 44).starts_with("Vacant")
}

// Town 1 before its tenth move, with the keyboard on the ninth house.
fn before_the_election() -> BrowserTab {
  tab = open_saved_game(tied_term[..8])
  play(tab, tied_term[8..9])
  tab
}

// Goes there from plot 56.
fn arrow_to_44(tab: BrowserTab) {
  for key in ["up", "left"] { tab.press(key) }
  expect tab.is_focused(css("#plot-44"))
}

fn click_where_the_mouse_is(tab: BrowserTab) {
  tab.pointer_down()
  tab.pointer_up()
}

test "a click shows its own plot's preview first, if the keys have gone to another" {
  tab = before_the_election()
  tab.hover(css("#plot-41"))
  arrow_to_44(tab)
  expect leaders(tab) == "fountains parks parks markets fountains"
  click_where_the_mouse_is(tab)
  expect tab.is_visible("Today: move 9 of 9") and tab.count(css("#lot-41 .planned")) == 1
  expect leaders(tab) == "fountains parks parks markets parks"
  click_where_the_mouse_is(tab)
  wait(1s)
  expect label_of(tab, 41).starts_with("The Bellwethers")
  expect winners(tab) == "fountain, park, park, market, park"
}

test "Enter or Space shows its own plot's preview first, if the mouse has gone to another" {
  key = each("enter", "space")
  tab = before_the_election()
  arrow_to_44(tab)
  tab.hover(css("#plot-41"))
  tab.press(key)
  expect tab.is_visible("Today: move 9 of 9") and tab.count(css("#lot-44 .planned")) == 1
  tab.press(key)
  wait(1s)
  expect label_of(tab, 44).starts_with("The Bellwethers")
  expect winners(tab) == "fountain, park, park, market, fountain"
}

// The number in the id of the one plot or lot that matches.
fn plot_matching(tab: BrowserTab, selector: Str) -> Int? {
  if tab.count(css(selector)) == 0 { return none }
  (try (try tab.attribute(css(selector), "id")).cut('-').1).to_int()
}

fn previewed(tab: BrowserTab) -> Int? { plot_matching(tab, ".lots > g:has(.planned)") }

// A press on an open plot has to build there, or else show that plot's preview and build nothing.
fn expect_press(tab: BrowserTab, plot: Int, builds: Bool, press: fn()) {
  is_open = label_of(tab, plot).starts_with("Vacant")
  moves = tab.count(css(".turn.past"))
  press()
  expect tab.count(css(".turn.past")) == if is_open and builds { moves + 1 } else { moves }
  if not is_open { return }
  expect if builds { label_of(tab, plot).starts_with("The ") } else { previewed(tab) == plot }
  if builds { tab.press("ctrl+z") }
}

type Input = point | arrow | click | key | tap

test "however mouse, keys and finger are mixed, a press never builds away from the preview" {
  set_time_limit(240s)
  var rng = random.new(each(1, 2, 3)), mouse = 45, held_back = 0
  tab = open_tab("/")
  tab.set_frame_rate(4)
  tab.hover(css("#plot-{mouse}"))
  tab.focus(css("#plot-{mouse}"))
  for _ in 0..60 {
    // The first of these plots has a house.
    (shown, nearby) = (previewed(tab), 42 + rng.below(4))
    focused = plot_matching(tab, ".plot:focus") else panic("no plot has the focus")
    match Input.all[rng.below(Input.all.size)] {
      :point => {
        mouse = nearby
        tab.hover(css("#plot-{mouse}"))
      }
      :arrow => tab.press(if nearby < focused { "left" } else { "right" })
      :click => {
        if (shown else mouse) != mouse and mouse != 42 { held_back += 1 }
        expect_press(tab, mouse, (shown else mouse) == mouse, () => click_where_the_mouse_is(tab))
      }
      :key => {
        key = ["enter", "space"][rng.below(2)]
        expect_press(tab, focused, (shown else focused) == focused, () => tab.press(key))
      }
      :tap => expect_press(tab, nearby, shown == nearby, () => tab.tap(css("#plot-{nearby}")))
    }
  }

  expect held_back > 0
}
