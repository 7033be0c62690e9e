// The shape of the ground, and its soil. Places are measured in plots from the north-west
// corner, and the ground falls toward the south.
import shading { Vec2, noise, random, smoothstep, vec2 }
import ./grid { Grid }

// The plain that the page shows. Tests use a smaller corner of the same land.
pub const whole_plain = Grid { columns: 168, rows: 112 }

// How far the ground falls from one plot to the next, where 1000 is typical of the slope.
pub type Fall = Int where -1500 <= it <= 1500

// How readily the soil takes in water, where 100 is typical.
pub type Porosity = Int where 80 <= it <= 120

pub data Ground { fall_east: Fall, fall_south: Fall, porosity: Porosity }

pub fn survey(grid: Grid) -> List<Ground> {
  claim result.size == grid.size()

  List.filled_by(grid.size(), plot => {
    at = center_of(grid, plot)
    Ground {
      fall_east: fall_between(at, at + vec2(1, 0)),
      fall_south: fall_between(at, at + vec2(0, 1)),
      porosity: (90 + random(plot) * 10 + noise(at / 3.7) * 10).to_int_clamped(80, 120),
    }
  })
}

pub fn center_of(grid: Grid, plot: Size) -> Vec2 {
  vec2(F32(grid.column_of(plot)), F32(grid.row_of(plot))) + 0.5
}

// The plots whose centers are within this distance of a place, which may be off the plain.
pub fn plots_within(grid: Grid, place: Vec2, distance: F32) -> List<Size> {
  claim every plot in result {
    plot < grid.size() and (center_of(grid, plot) - place).length() <= distance
  }

  var plots = List<Size>()
  (first, last) = (place - distance, place + distance)
  for row in first.y.to_int_clamped(0, grid.rows)..=last.y.to_int_clamped(0, grid.rows) {
    for column in first.x.to_int_clamped(0, grid.columns)..=last.x.to_int_clamped(0, grid.columns) {
      plot = grid.plot_at(column, row) else continue
      if (center_of(grid, plot) - place).length() <= distance { plots.push(plot) }
    }
  }

  plots
}

// The ground is a level shelf in the north-west, and then a long slope. That eases at its foot,
// where runoff gathers and new bands are born. Low swells run down it, which bend the bands into
// arcs.
pub fn height(at: Vec2) -> F32 {
  shelf = 30 * smoothstep(135, 5, at.x) * smoothstep(130, 25, at.y)
  descent = ramp(at.y - shelf, 12) - ramp(at.y - 102, 10) * 0.56
  swells = noise(vec2(at.x / 46 + 3.3, at.y / 150 + 7.6)) * 14 + noise(at / 27 + 11.2) * 2.5
  swells * smoothstep(-10, 60, at.y) - descent
}

// This is about 0 for a negative x, and x for a positive one. The corner is rounded over `width`.
fn ramp(x: F32, width: F32) -> F32 { (x + (x * x + width * width).sqrt()) / 2 }

// The way that water runs, with a length of about 1 in the middle of the slope.
pub fn downhill(at: Vec2) -> Vec2 {
  vec2(height(at - vec2(0.5, 0)), height(at - vec2(0, 0.5)))
    - vec2(height(at + vec2(0.5, 0)), height(at + vec2(0, 0.5)))
}

fn fall_between(from: Vec2, to: Vec2) -> Fall {
  ((height(from) - height(to)) * 1000).to_int_clamped(-1500, 1500)
}
