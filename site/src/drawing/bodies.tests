import ../rules/clerk
import ../rules/island { Plot, plot_count }

fn map_for(houses: [Plot]) -> WardMap {
  var census = [u8(0); plot_count]
  for plot in houses { census[plot] = 3 }
  clerk.tidy(WardMap(), census).map
}

// A point is inside if a line going east from it crosses the outline an odd number of times.
fn is_inside(point: Point, outline: [Point]) -> Bool {
  var crossings = 0
  for at, from in outline {
    to = outline[(at + 1) % outline.size]
    if (from.y > point.y) == (to.y > point.y) { continue }
    if from.toward(to, (point.y - from.y) / (to.y - from.y)).x > point.x { crossings += 1 }
  }

  crossings % 2 == 1
}

test "a ward has one outline, which goes around its own plots and no others" (houses: List<Plot>) {
  map = map_for(houses)
  for ward in Ward.all {
    outlines = Body(map, ward).outlines()
    expect outlines.size == 1
    for plot in plots {
      expect is_inside(geometry.plot_center(plot), outlines[0]) == (map.owners[plot] == ward)
    }
  }
}

test "the bodies settle on the latest map, even if it changes while they're moving" (
  first: List<Plot>,
  second: List<Plot>,
) {
  (passing, latest) = (map_for(first), map_for(second))
  var bodies = at_rest(WardMap())
  for _ in 0..3 { creep(edit bodies, passing, 0.4) }
  for _ in 0..2 * plot_count {
    if bodies == at_rest(latest) { break }
    creep(edit bodies, latest, 0.4)
    expect bodies.all(body => not body.outlines().is_empty())
  }

  expect bodies == at_rest(latest)
}

expect Ward.all.all(ward => island.plot_at(head_of(ward)) is none)
