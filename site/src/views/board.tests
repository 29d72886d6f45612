import test_tabs { BrowserTab, css, open_tab, wait }
import ../helpers { label_of, leaders, look_at, open_saved_game, play, tied_term, town_with }

with test_tabs

test "a new town has five wards, each with a hall and a founder" {
  tab = open_tab("/")
  expect tab.texts(css(".head text")) == ["Adder", "Bootlace", "Conger", "Dachshund", "Earthworm"]
  expect tab.count(css(".lots .hall")) == 5
  expect tab.texts(css(".lots .house")) == ["2", "2", "2", "2", "2"]
}

test "a click builds a house, and a second click there builds nothing" {
  tab = open_tab("/")
  expect label_of(tab, 45).starts_with("Vacant plot 46")
  play(tab, [45, 45])
  expect tab.count(css("#lot-45 .house")) == 1 and tab.count(css(".lots .house")) == 6
  expect tab.is_visible("That plot is taken. Choose a vacant one.")
}

// The plots that have a star, which have to be those whose labels say so.
fn marked(tab: BrowserTab) -> List<Int> {
  starred = plots.filter(plot => tab.count(css("#lot-{plot} .tie-star")) == 1)
  expect tab.count(css("[aria-label$='settles the tie']")) == starred.size
  expect starred.all(plot => label_of(tab, plot).ends_with("settles the tie"))
  starred
}

// A ward's votes for parks, markets and fountains, and the winner that its row and its flag show.
fn result_in(tab: BrowserTab, ward: Ward) -> Text {
  votes = ["park", "market", "fountain"].map(wish => {
    said = tab.texts(css(".poll .ward-{ward.name} .votes.wish-{wish}")).first() else "0"
    "{said.cut(' ').0}"
  })

  leader = leaders(tab).split(' ').list()[Int(ward)]
  expect tab.count(css("#lot-{ward.hall} .hall.wish-{leader.replace("s", "")}")) == 1
  "{votes.join(" ")} {leader}"
}

test "a preview marks the household that would settle a tie" {
  tab = town_with(5, [])
  tab.hover(css("#plot-32"))
  expect result_in(tab, :earthworm) == "2 0 2 fountains" and marked(tab) == [32]
  expect label_of(tab, 32)
    == "Vacant plot 33, in Earthworm. "
      + "In the preview, the Applewhites’ house is in Earthworm, and settles the tie"
  tab.hover(css("#plot-34"))
  expect result_in(tab, :earthworm) == "2 0 2 parks" and marked(tab) == [23]
  expect label_of(tab, 23) == "The Satos, 2 people for parks, in Earthworm, settles the tie"
  tab.hover(css("h1"))
  expect marked(tab) == []
}

test "of two households that are as near the hall, the one on the lower plot chooses" {
  tab = town_with(5, [14])
  expect result_in(tab, :earthworm) == "2 0 2 fountains" and marked(tab) == [14]
  tab.click("Undo")
  play(tab, [33])
  expect result_in(tab, :earthworm) == "2 0 2 parks" and marked(tab) == [23]
}

test "a household has a say only in its own ward, and the forecast follows the ties" {
  tab = town_with(1, [11])
  tab.hover(css("#plot-59"))
  previewed = marked(tab)
  play(tab, [59])
  expect label_of(tab, 67) == "The Yeos, 2 people for parks, in Dachshund"
  expect result_in(tab, :conger) == "2 0 2 fountains"
  expect result_in(tab, :dachshund) == "2 2 0 markets"
  expect marked(tab) == [59, 72] and previewed == [59, 72]
  expect tab.attribute(css(".got .street"), "aria-label") == "2 markets and 3 fountains"
}

test "a household has no say unless it wants one of the tied buildings" {
  tab = town_with(2, [37, 51, 8])
  expect label_of(tab, 8) == "The Kettles, 1 person for fountains, in Adder"
  expect result_in(tab, :adder) == "2 2 1 markets" and result_in(tab, :conger).starts_with("2 0 2")
  expect marked(tab) == [10, 89]
  expect label_of(tab, 10).starts_with("The Crumbs")
}

test "three wishes can be tied, and each tied ward has one mark" {
  tab = town_with(1, [27, 79, 5, 54])
  expect result_in(tab, :dachshund) == "2 2 2 fountains"
  expect result_in(tab, :earthworm) == "0 2 2 markets"
  expect marked(tab) == [42, 79]
  expect label_of(tab, 42).starts_with("The Novaks")
    and label_of(tab, 79).starts_with("The Cobbolds")
  look_at(tab, 0)
  expect marked(tab) == []
}

test "a label says so if the house would settle the tie in another ward" {
  tab = open_saved_game(tied_term[..5])
  tab.hover(css("#plot-5"))
  expect label_of(tab, 67)
    == "The Yeos, 2 people for parks, in Bootlace. "
      + "In the preview, the Yeos’ house is in Conger, and settles the tie"
  play(tab, [5])
  expect label_of(tab, 67) == "The Yeos, 2 people for parks, in Conger, settles the tie"
}

test "no house is marked in a game from before ties were settled at the hall" {
  tab = open_saved_game(tied_term, edition: :cheapest_ties)
  expect result_in(tab, :adder) == "0 3 3 markets" and marked(tab) == []
}

// In town 1, these moves leave one tie. A pleased family of four settles it, in a crowded street.
const crowded_tie: List<Int> = [
  62, 46, 52, 34, 63, 12, 6, 35, 79, 50, 25, 49, 89, 78, 40,
  80, 7, 43, 3, 5, 41, 45, 58, 28, 36, 1, 20, 83, 86, 65,
  0, 77, 37, 32, 60, 19, 22, 74, 33, 48, 4, 11, 68, 70, 14,
  44, 54, 55, 88, 38, 18,
]

test "on a phone, the star is large enough to see, and covers no number or heart" {
  set_time_limit(120s)
  tab = open_saved_game(crowded_tie)
  tab.resize(360, 740)
  wait(1s)
  expect tab.count(css(".lots > g:has(.tie-star) .heart")) == 1
  star = tab.bounding_box(css(".tie-star"))
  expect star.width >= 11.0 and star.height >= 11.0
  expect not tab.bounding_boxes(css(".lots .house text, .lots .heart"))
    .any(box => box.overlaps(star))
}
