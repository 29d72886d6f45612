import test_tabs { css, open_tab, wait }
import ../helpers { play }
import ../rules/game { Game }

test "after two quick moves, the wards come to rest on the clerk's map" with test_tabs {
  var expected = Game(1)
  expected.play(45)
  expected.play(44)

  tab = open_tab("/")
  play(tab, [45])
  wait(100ms)
  play(tab, [44])
  resting = bodies.at_rest(expected.town.map).map(body => body.path(Shiver {}))
  expect tab.attribute(css(".ward-bootlace > .body"), "d") != resting[1]
  wait(4s)
  for at, ward in Ward.all {
    expect tab.attribute(css(".ward-{ward.name} > .body"), "d") == resting[at]
  }
}
