// Where things are in the drawing of the island, whose middle is at zero.
import math { tau }
import ../rules/island { Hex, Plot }

const column_width = 69.28
const row_height = 60.0

pub data Point { x: F64, y: F64 }

pub fn center(hex: Hex) -> Point {
  Point { x: (F64(hex.column) + F64(hex.row) / 2.0) * column_width, y: F64(hex.row) * row_height }
}

pub fn plot_center(plot: Plot) -> Point { center(island.hex_of(plot)) }

pub fn Point.toward(self, other: Point, share: F64) -> Point {
  Point { x: @x + (other.x - @x) * share, y: @y + (other.y - @y) * share }
}

// The point as it's written in a path or a transform.
pub fn Point.svg(self) -> Text { "{@x.to_fixed(1)} {@y.to_fixed(1)}" }

pub fn move_to(plot: Plot) -> Text { "translate({plot_center(plot).svg()})" }

// A closed path that rounds off each of these corners.
pub fn rounded_path(corners: [Point]) -> Text {
  last = corners.last() else return ""
  var path = "M{last.toward(corners[0], 0.5).svg()}"
  for at, corner in corners {
    path += "Q{corner.svg()} {corner.toward(corners[(at + 1) % corners.size], 0.5).svg()}"
  }

  path + "Z"
}

// A wavy line around the island, about `margin` beyond the middles of its outermost plots.
pub fn coastline(margin: F64) -> Text {
  samples = 72
  rounded_path(List.filled_by(samples, sample => {
    angle = tau * F64(sample) / F64(samples)
    from_mid_shore = tau * F64(sample % (samples / 6)) / F64(samples) - tau / 12.0
    waves = 4.0 * (angle * 11.0).sin() + 3.0 * (angle * 17.0 + 1.0).sin()
    reach = F64(island.radius) * row_height / from_mid_shore.cos() + margin + waves
    Point { x: reach * angle.cos(), y: reach * angle.sin() }
  }))
}

expect move_to(45) == "translate(0.0 0.0)" and move_to(0) == "translate(-173.2 -300.0)"
