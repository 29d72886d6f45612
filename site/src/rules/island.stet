// The island is a hexagon made of smaller hexagons, which are its plots. They're numbered in
// reading order, from the left of the top row.

pub const radius = 5
pub const plot_count = 91

pub type Plot = Int where 0 <= it < plot_count

// A place on the grid, on land or at sea. The middle of the island is at zero, columns count to the
// east, and rows count to the southeast.
pub data Hex { column: Int, row: Int }

// The steps across a hexagon's six sides, clockwise from the east.
const steps = [(1, 0), (0, 1), (-1, 1), (-1, 0), (0, -1), (1, -1)]

pub const plots: List<Plot> = List.filled_by(plot_count, index => Plot(index))
const hexes: List<Hex> = lay_out()
const neighbor_lists: List<List<Plot>> = plots.map(find_neighbors)

// So a count that goes through `plots` misses nobody, and meets nobody twice.
pub proof fn each_plot_is_listed_once() {
  claim every plot: Plot { plots.has(plot) }
  claim plots.all_distinct(plot => plot)
}

fn lay_out() -> List<Hex> {
  var land = List<Hex>()
  for row in -radius..=radius {
    for column in -radius..=radius {
      if (column + row).abs() <= radius { land.push(Hex { column, row }) }
    }
  }

  land
}

fn find_neighbors(plot: Plot) -> List<Plot> { plots.filter(other => distance(plot, other) == 1) }

// Sides are counted clockwise from the east, and the count wraps around.
pub fn Hex.across(self, side: Int) -> Hex {
  (columns, rows) = steps[side.floor_mod(6)]
  Hex { column: @column + columns, row: @row + rows }
}

pub fn hex_of(plot: Plot) -> Hex { hexes[plot] }

// Returns none for a place at sea.
pub fn plot_at(hex: Hex) -> Plot? { Plot.of(try hexes.find(hex)) }

// The fewest steps that lead from one plot to the other.
pub fn distance(from: Plot, to: Plot) -> Int {
  columns = hexes[to].column - hexes[from].column
  rows = hexes[to].row - hexes[from].row
  (columns.abs() + rows.abs() + (columns + rows).abs()) / 2
}

// The plots that share a side with this one.
pub fn neighbors(plot: Plot) -> [Plot] { neighbor_lists[plot] }
