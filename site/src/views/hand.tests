import test_tabs { css, open_tab, role, wait }
import ../helpers { each_rule_for_ties, first_term, label_of, open_saved_game, play, read_the_news }

with test_tabs

test "the households arrive in the order that the line shows" {
  tab = open_tab("/")
  expect tab.is_visible("The Fairweathers") and tab.is_visible("3 people for fountains")
  expect tab.is_visible("Election 1 of 4 in 10 turns")
  line = tab.texts(css(".queue .sr-only"))
  expect line.size == 9

  play(tab, first_term[..9])
  expect tab.is_visible("Election 1 of 4 in 1 turn") and tab.count(css(".turn.past")) == 9
  expect tab.is_visible("After this move, the wards vote.")
  for at, plot in first_term[1..9] { expect label_of(tab, plot).starts_with(line[at]) }
}

test "the winners' buildings come next, and each has to go in its own ward" {
  tab = open_tab("/")
  play(tab, first_term)
  read_the_news(tab)
  expect tab.is_visible("Adder’s fountain") and tab.is_visible("Build it in Adder")
  expect tab.texts(css(".queue .sr-only"))[..4] == [
    "A fountain for Bootlace",
    "A park for Conger",
    "A market for Dachshund",
    "A park for Earthworm",
  ]
  expect tab.texts(css(".queue .site")) == ["Bootlace", "Conger", "Dachshund", "Earthworm"]
  expect tab.count(css(".peg.open")) == 17

  play(tab, [90])
  expect tab.is_visible("Adder voted for this building, so it goes in Adder.")
  play(tab, [7])
  expect label_of(tab, 7).starts_with("A fountain")
  expect tab.texts(css(".queue .site")) == ["Conger", "Dachshund", "Earthworm"]
  expect label_of(tab, 8).starts_with("The Dunwoodys, 2 people for fountains and a lodger")
  expect tab.texts(css("#lot-8 .house")) == ["3"] and tab.count(css(".lots .heart")) == 1
}

test "the keyboard can ask who's next in line, as a pointer can, with one stop of the Tab key" {
  tab = open_tab("/")
  tab.press_in("How to play", "tab")
  for key in ["left", "right", "right", "left"] { tab.press(key) }
  wait(2s)
  expect tab.texts(role(:tooltip)) == ["The Pintos, 4 people for markets"]
  tab.press("tab")
  expect tab.is_focused(css("#plot-45"))
}

test "the 14 tiles that follow an election are large enough to read, and don't overlap" {
  set_time_limit(120s)
  tab = open_saved_game(first_term, edition: each_rule_for_ties())
  for (width, height) in [(1280, 650), (360, 740)] {
    tab.resize(width, height)
    boxes = tab.bounding_boxes(css(".queue li"))
    expect boxes.size == 14 and boxes.all(box => box.width >= 28.0)
    for at, box in boxes { expect not boxes[..at].any(other => other.overlaps(box)) }
  }
}
