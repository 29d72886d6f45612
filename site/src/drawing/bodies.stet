// Each ward is drawn as a creature, whose body covers its plots and whose head pokes out to sea.
//
// A body has a thickness from 0 to 1 on each hexagon, and its outline is a contour line. So as the
// thicknesses change a little at a time, the outline flows from one shape to the next.
import ../rules/island { Hex, hex_of, neighbors, plots }
import ../rules/wards { Ward, WardMap }
import ./geometry { Point, center }

// The contour is a little above a half, which leaves a gap between two wards.
const contour = 0.535

// The grid has a ring of sea for the heads, and another to go around them.
const reach = island.radius + 2
const grid_width = 2 * reach + 1

pub type Body { pub readonly ward: Ward, thickness: List<F64> }

// The side of its hall that each ward's head is on.
table head_side(ward: Ward) -> Int {
  :adder or :earthworm => 4
  :bootlace            => 5
  :conger              => 0
  :dachshund           => 3
}

pub fn head_of(ward: Ward) -> Hex { hex_of(ward.hall).across(head_side(ward)) }

fn cell(hex: Hex) -> Int { (hex.row + reach) * grid_width + hex.column + reach }

pub fn Body.new(map: WardMap, ward: Ward) -> Body {
  var thickness = List.filled(grid_width * grid_width, 0.0)
  thickness[cell(head_of(ward))] = 1.0
  for plot in plots {
    if map.owners[plot] == ward { thickness[cell(hex_of(plot))] = 1.0 }
  }

  Body { ward, thickness }
}

fn Body.covers(self, hex: Hex) -> Bool { @thickness[cell(hex)] > contour }

pub fn at_rest(map: WardMap) -> List<Body> { Ward.all.map(ward => Body(map, ward)) }

// Brings the five bodies a step nearer to the map. A ward only spreads onto a plot from one that it
// already covers, so a corridor is seen to reach out.
pub fn creep(edit bodies: List<Body>, map: WardMap, step: F64) {
  within_reach = plots.filter(plot => {
    ward = map.owners[plot]
    neighbors(plot).any(next => map.owners[next] == ward and bodies[Int(ward)].covers(hex_of(next)))
  })

  for edit body in bodies {
    for plot in within_reach {
      edit thickness = body.thickness[cell(hex_of(plot))]
      change = if map.owners[plot] == body.ward { step } else { -step }
      thickness = (thickness + change).clamp(0.0, 1.0)
    }
  }
}

// A wave that runs through the whole map, so that neighboring wards bend together.
pub data Shiver { size: F64 = 0.0, phase: F64 = 0.0 }

// It builds up quickly while the wards are moving, and dies away afterward.
pub fn Shiver.advance(edit self, seconds: F64, is_moving: Bool) {
  growth = if is_moving { 24.0 } else { -6.0 }
  @size = (@size + growth * seconds).clamp(0.0, 4.5)
  @phase += 11.0 * seconds
}

fn Shiver.shake(self, point: Point) -> Point {
  Point {
    x: point.x + @size * (@phase + point.y / 24.0).sin(),
    y: point.y + @size * (@phase + point.x / 24.0).cos(),
  }
}

pub fn Body.path(self, shiver: Shiver) -> Text {
  @outlines()
    .map(outline => geometry.rounded_path(outline.map(corner => shiver.shake(corner))))
    .join("")
}

// The corners of each closed line around the body.
fn Body.outlines(self) -> List<List<Point>> {
  var found = List<List<Point>>(), is_traced = @thickness.map(_ => false)
  for row in 1 - reach..reach {
    for column in 1 - reach..reach {
      // Every outline passes the east side of some hexagon, so that's where to look for them.
      hex = Hex { column, row }
      if @covers(hex) and not @covers(hex.across(0)) and not is_traced[cell(hex)] {
        found.push(@trace_from(hex, edit is_traced))
      }
    }
  }

  found
}

// Walks clockwise along the body's edge from the east side of `start`, and marks each hexagon whose
// east side it passes.
fn Body.trace_from(self, start: Hex, edit is_traced: List<Bool>) -> List<Point> {
  var corners = List<Point>(), hex = start, side = 0
  loop {
    if side == 0 { is_traced[cell(hex)] = true }
    corners.push(@crossing(hex, hex.across(side)))
    ahead = hex.across(side + 1)
    (hex, side) = if @covers(ahead) { (ahead, (side + 5) % 6) } else { (hex, (side + 1) % 6) }
    if hex == start and side == 0 { return corners }
  }
}

// Where the contour passes between the middles of two hexagons.
fn Body.crossing(self, inside: Hex, outside: Hex) -> Point {
  (high, low) = (@thickness[cell(inside)], @thickness[cell(outside)])
  center(inside).toward(center(outside), (high - contour) / (high - low))
}
