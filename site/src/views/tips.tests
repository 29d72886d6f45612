import test_tabs { BrowserTab, css, open_tab, role, wait }
import ../helpers { first_term, fountain_town, label_of, open_saved_game, play, town_with }

with test_tabs

test "whatever has a tooltip can take the focus" {
  tab = open_saved_game(first_term[..each(0, 10)])
  expect tab.count(css("[data-tip]")) > 0
  expect tab.count(css("[data-tip]")) == tab.count(css("button[data-tip], [data-tip][tabindex]"))
}

test "a tooltip that's open during Watch follows its house to another ward" {
  tab = town_with(1, fountain_town[..6])
  tab.click("Watch")
  tab.hover(css("#plot-42"))
  wait(1.2s)
  expect tab.is_visible("Looking back: move 2 of 6")
  earlier = "The Novaks, 2 people for markets, in Earthworm, settles the tie"
  expect label_of(tab, 42) == earlier and tab.texts(role(:tooltip)).all(said => said == earlier)

  today = "The Novaks, 2 people for markets, in Adder"
  wait(1.9s)
  expect tab.is_visible("Today: move 6 of 6")
  expect tab.texts(role(:tooltip)).all(said => said == today)
  wait(2s)
  expect tab.texts(role(:tooltip)) == [today]
}

test "a tooltip doesn't lag behind its label for even a frame" {
  tab = town_with(1, fountain_town[..6])
  tab.click("Watch")
  tab.hover(css("#plot-42"))
  always(() => tab.texts(role(:tooltip)).all(said => said == label_of(tab, 42)), () => wait(5s))

  expect tab.count(role(:tooltip)) == 1
}

test "a house has its tooltip even if reaching it ends a preview that had changed its label" {
  tab = town_with(1, fountain_town[..5])
  tab.hover(css("#plot-40"))
  previewed = label_of(tab, 42)
  tab.hover(css("#plot-42"))
  wait(2s)
  expect tab.texts(role(:tooltip)) == [label_of(tab, 42)] and label_of(tab, 42) != previewed
}

table Upset        | moves_before: Int {
  watch            | 6
  other_tab_builds | 2
  other_tab_undoes | 6
  preview          | 5
}

// What a screen reader is told of a plot, or of a tile in line.
fn truth_about(tab: BrowserTab, subject: Str) -> Text {
  tab.attribute(css(subject), "aria-label") else tab.texts(css("{subject} .sr-only"))[0]
}

test "a tooltip says what its house or tile does now, whatever has changed the town" {
  set_time_limit(120s)
  (subject, is_focused) = (each("#plot-42", "#in-line-0"), each(false, true))
  upset = Upset.all[each(0..Upset.all.size)]

  // A preview changes only houses, and it takes the mouse.
  if upset == :preview and not (is_focused and subject == "#plot-42") { return }
  tab = open_saved_game(fountain_town[..upset.moves_before])
  other = open_tab("/")
  tab.set_frame_rate(4)
  if upset == :watch { tab.click("Watch") }
  if is_focused {
    tab.press("shift")
    tab.focus(css(subject))
  } else {
    tab.hover(css(subject))
  }

  var truths = Set.of([truth_about(tab, subject)])
  for step in 0..4 {
    wait(1.1s)
    match upset {
      :watch => {}
      :other_tab_builds => play(other, [fountain_town[upset.moves_before + step]])
      :other_tab_undoes => other.click("Undo")
      :preview => tab.hover(css("#plot-{[40, 30, 41, 32][step]}"))
    }

    truth = truth_about(tab, subject)
    truths.add(truth)
    expect tab.texts(role(:tooltip)).all(said => said == truth)
  }

  wait(2s)
  expect truths.size > 1 and tab.texts(role(:tooltip)) == [truth_about(tab, subject)]
}
