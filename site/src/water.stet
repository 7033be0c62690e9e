// Where every unit of rain is. Other modules decide how much water moves, but they can only move it
// through these methods, so none is made or lost whatever they ask for. Each caller has to prove
// that what it moves goes no further than the next plot.
import ./grid { Grid }

// A unit is enough water to cover one plot a thousandth of a millimeter deep.
pub const millimeter = 1000

// Rates are reckoned from a gauge that reads up to ten meters, which is far more than a plot ever
// holds. A product of two readings can't overflow, and not testing for that nearly doubles the
// speed.
const top_of_gauge = 10_000 * millimeter
pub type Reading = Int where 0 <= it <= top_of_gauge

pub fn gauge(amount: Size) -> Reading { min(amount, top_of_gauge) }

// All the water that each plot's plants have drawn. Only the claims read this.
pub spec data Draws { by_plant: List<Int> }

spec fn Draws.none_yet(plots: Size) -> Draws {
  Draws { by_plant: range_list(0, plots).map(_ => 0) }
}

spec fn Draws.plus(self, plant: Size, amount: Size) -> Draws {
  var by_plant = @by_plant
  if plant < by_plant.size { by_plant[plant] += amount }
  Draws { by_plant }
}

// `surface` and `soil` hold each plot's water. The other fields are totals since the first day.
pub type Water {
  pub readonly grid: Grid,
  pub readonly surface: List<Size>,
  pub readonly soil: List<Size>,
  pub readonly rained: Size = 0,
  pub readonly used: Size = 0,
  pub readonly evaporated: Size = 0,
  pub readonly gone_downhill: Size = 0,
  draws: ProofOnly<Draws>,
}
  claim @grid.size() == @surface.size == @soil.size == @draws.by_plant.size
  claim @rained == @surface.sum() + @soil.sum() + @used + @evaporated + @gone_downhill
  claim every method { @grid == old @grid }
  // Water reaches a plot only as rain, runoff or seepage.
  claim every method except [rain_on, run_off, seep] {
    every plot in 0..@grid.size() { @held_by(plot) <= (old self).held_by(plot) }
  }
  // There's one way into each total.
  claim every method except [rain_on] { @rained == old @rained }
  claim every method except [draw] { @used == old @used and @draws == old @draws }
  claim every method except [evaporate] { @evaporated == old @evaporated }
  claim every method except [leave_downhill] { @gone_downhill == old @gone_downhill }

// All the water that this plot's plants have drawn. `draw` says where that came from.
pub spec fn Water.drawn_by(self, plant: Size) -> Int {
  require plant < @grid.size()

  @draws.by_plant[plant]
}

pub spec fn Water.held_by(self, plot: Size) -> Int {
  require plot < @grid.size()

  @surface[plot] + @soil[plot]
}

// The water in a plot and the eight around it, if each also had this much rain.
pub spec fn Water.held_nearby(self, plot: Size, rain: Int) -> Int {
  require plot < @grid.size()

  @grid.total_touching(@surface, plot)
    + @grid.total_touching(@soil, plot)
    + @grid.count_touching(plot) * rain
}

// Whether every plot but these two has the water that it had earlier.
spec fn Water.differs_only_at(self, earlier: Water, one: Size, other: Size) -> Bool {
  @grid == earlier.grid and every plot in 0..@grid.size() {
    plot == one
      or plot == other
      or (@surface[plot] == earlier.surface[plot] and @soil[plot] == earlier.soil[plot])
  }
}

pub fn Water.new(grid: Grid) -> Water {
  claim result.grid == grid and result.rained == 0

  Water {
    grid,
    surface: List.filled(grid.size(), 0),
    soil: List.filled(grid.size(), 0),
    draws: proof_only(Draws.none_yet(grid.size())),
  }
}

pub fn Water.rain_on(edit self, plot: Size, amount: Size) {
  claim @differs_only_at(old self, plot, plot) and @soil == old @soil

  @surface[plot] += amount
  @rained += amount
}

// Each of the other methods moves the amount that's asked for, or all there is if that's less.

pub fn Water.run_off(edit self, from: Size, to: Size, amount: Size) {
  proved require @grid.are_near(from, to)
  claim @differs_only_at(old self, from, to) and @soil == old @soil

  moved = min(amount, @surface[from])
  @surface[from] -= moved
  @surface[to] += moved
}

pub fn Water.leave_downhill(edit self, plot: Size, amount: Size) {
  // Water leaves the plain only over the surface, at the foot of the slope.
  proved require @grid.row_of(plot) == @grid.rows - 1
  claim @differs_only_at(old self, plot, plot) and @soil == old @soil

  moved = min(amount, @surface[plot])
  @surface[plot] -= moved
  @gone_downhill += moved
}

pub fn Water.soak_in(edit self, plot: Size, amount: Size) {
  moved = min(amount, @surface[plot])
  @surface[plot] -= moved
  @soil[plot] += moved
}

pub fn Water.seep(edit self, from: Size, to: Size, amount: Size) {
  proved require @grid.are_near(from, to)
  claim @differs_only_at(old self, from, to) and @surface == old @surface

  moved = min(amount, @soil[from])
  @soil[from] -= moved
  @soil[to] += moved
}

pub fn Water.evaporate(edit self, plot: Size, from_surface: Size, from_soil: Size) {
  (off_surface, off_soil) = (min(from_surface, @surface[plot]), min(from_soil, @soil[plot]))
  @surface[plot] -= off_surface
  @soil[plot] -= off_soil
  @evaporated += off_surface + off_soil
}

// Gives water from a plot's soil to the plant whose own plot is `plant`, and returns how much it
// got.
pub fn Water.draw(edit self, plant: Size, plot: Size, amount: Size) -> Size {
  proved require plant < @grid.size() and @grid.are_near(plant, plot)
  claim @differs_only_at(old self, plot, plot) and @soil[plot] == (old @soil)[plot] - result
  claim @used == old @used + result
  claim every other in 0..@grid.size() {
    @drawn_by(other) == (old self).drawn_by(other) + (if other == plant { result } else { 0 })
  }

  drawn = min(amount, @soil[plot])
  @soil[plot] -= drawn
  @used += drawn
  @draws = proof_only(@draws.plus(plant, drawn))
  drawn
}
