// How a plant drinks. Its roots reach its own plot, and the four that share a side with it.
import ./grid { Grid, Side }
import ./water { Water, gauge }

// A plant takes one part in this many of the water in a plot, for each unit of its vigor.
const parts_of_own_plot = 600_000
const parts_of_next_plot = 2_400_000

// The sum of `amounts` over a plot and those that share a side with it.
pub spec fn total_around(grid: Grid, amounts: [Size], plot: Size) -> Int {
  require plot < grid.size() == amounts.size

  (column, row) = (grid.column_of(plot), grid.row_of(plot))
  amounts[plot]
    + (if column > 0 { amounts[plot - 1] } else { 0 })
    + (if column < grid.columns - 1 { amounts[plot + 1] } else { 0 })
    + (if row > 0 { amounts[plot - grid.columns] } else { 0 })
    + (if row < grid.rows - 1 { amounts[plot + grid.columns] } else { 0 })
}

// Returns how much the plant got.
pub fn drink(edit water: Water, grid: Grid, plot: Size, vigor: Size) -> Size {
  require plot < grid.size() == water.soil.size
  proved require grid == water.grid

  // All that it gets comes out of the soil within its reach, and is counted as used.
  claim water.grid == grid and water.rained == old water.rained
  claim result == total_around(grid, old water.soil, plot) - total_around(grid, water.soil, plot)
  claim water.used == old water.used + result
  claim every other in 0..grid.size() {
    water.soil[other] <= (old water.soil)[other]
      and (grid.are_near(plot, other) or water.soil[other] == (old water.soil)[other])
  }

  claim every other in 0..grid.size() {
    water.drawn_by(other) == (old water).drawn_by(other) + (if other == plot { result } else { 0 })
  }

  sip(edit water, plot, plot, vigor, parts_of_own_plot)
    + sip(edit water, plot, grid.beside(plot, :west), vigor, parts_of_next_plot)
    + sip(edit water, plot, grid.beside(plot, :east), vigor, parts_of_next_plot)
    + sip(edit water, plot, grid.beside(plot, :north), vigor, parts_of_next_plot)
    + sip(edit water, plot, grid.beside(plot, :south), vigor, parts_of_next_plot)
}

fn sip(edit water: Water, plant: Size, plot: Size, vigor: Size, parts: Size) -> Size {
  proved require plant < water.grid.size() and water.grid.are_near(plant, plot)

  water.draw(plant, plot, gauge(water.soil[plot]) * gauge(vigor) / parts)
}
