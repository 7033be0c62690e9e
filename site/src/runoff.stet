// What a day does to the water: rain falls, slides over the crust, soaks in and dries up.
// Shares are in parts of `whole`.
import ./grid { Grid }
import ./land { Fall, Ground }
import ./water { Reading, Water, gauge, millimeter }

// Millimeters of rain a year.
pub type Rainfall = Int where 0 <= it <= 1000

// How steep the plain is, as a percentage of the steepest that it can be.
pub type Slope = Int where 0 <= it <= 100

pub const days_in_year = 365

const whole = 10_000
type Share = Int where 0 <= it <= whole

// A share that runs east or south, or the other way if it's negative. If it were over twice the
// share that spreads, water would slide on from a plot that it had only just reached.
type Sliding = Int where -2 * spreads_over_surface <= it <= 2 * spreads_over_surface

// Crust takes in little, and roots open it, as a spade does. This difference is what makes the
// patterns.
const soaks_through_crust = 70
const soaks_under_grass = 1200
const soaks_in_hollow = 250
const grass_that_half_opens_crust = 30 * millimeter

const spreads_over_surface = 4000
const slides_on_steepest_slope = 5000
const seeps_through_soil = 500
const dries_from_surface = 20
const dries_from_soil = 400

// The units of water that fall on each plot in a day.
pub fn daily_rain(rainfall: Rainfall) -> Size { rainfall * millimeter / days_in_year }

pub fn rain(edit water: Water, rainfall: Rainfall) {
  claim water.rained == old water.rained + water.surface.size * daily_rain(rainfall)
  claim every plot in 0..water.surface.size {
    water.surface[plot] == (old water.surface)[plot] + daily_rain(rainfall)
  }

  amount = daily_rain(rainfall)
  for plot in 0..water.surface.size { water.rain_on(plot, amount) }
}

pub fn soak_and_dry(edit water: Water, ground: [Ground], grass: [Size], depths: [Size]) {
  claim every plot in 0..water.grid.size() { water.held_by(plot) <= (old water).held_by(plot) }

  for plot in 0..water.surface.size {
    bare_soaking = if depths[plot] > 0 { soaks_in_hollow } else { soaks_through_crust }
    soaking = (bare_soaking + opened_by(gauge(grass[plot]))) * ground[plot].porosity / 100
    water.soak_in(plot, share_of(water.surface[plot], soaking))
    water.evaporate(
      plot,
      share_of(water.surface[plot], dries_from_surface),
      share_of(water.soil[plot], dries_from_soil),
    )
  }
}

// A few seedlings hardly open the crust at all, so grass does best in clumps.
fn opened_by(grass: Reading) -> Share {
  half = grass_that_half_opens_crust
  soaks_under_grass * grass * grass / (grass * grass + half * half)
}

// Water moves along the rows and then along the columns. Each pass works from the amounts that it
// began with, so that the order of the plots doesn't favor any direction.
pub fn flow(edit water: Water, ground: [Ground], depths: [Size], slope: Slope) {
  claim every plot in 0..water.grid.size() {
    water.surface[plot] <= water.grid.total_touching(old water.surface, plot)
      and water.soil[plot] <= water.grid.total_touching(old water.soil, plot)
  }

  flow_across(edit water, ground, depths, slope)
  flow_down(edit water, ground, depths, slope)
}

fn flow_across(edit water: Water, ground: [Ground], depths: [Size], slope: Slope) {
  claim every plot in 0..water.grid.size() {
    water.surface[plot] <= water.grid.total_across(old water.surface, plot)
      and water.soil[plot] <= water.grid.total_across(old water.soil, plot)
  }

  grid = water.grid
  (surface, soil) = (free_to_flow(water, depths), copy water.soil)
  for row in 0..grid.rows {
    invariant has_crossed(grid, water.surface, old water.surface, row * grid.columns)
    invariant has_crossed(grid, water.soil, old water.soil, row * grid.columns)

    for column in 1..grid.columns {
      invariant has_crossed(grid, water.surface, old water.surface, row * grid.columns + column)
      invariant has_crossed(grid, water.soil, old water.soil, row * grid.columns + column)

      east = row * grid.columns + column
      west = east - 1
      sliding = slide(ground[west].fall_east, slope)
      exchange(edit water, west, east, net_flow(surface[west], surface[east], sliding))
      even_out(edit water, west, east, soil[west] - soil[east])
    }
  }
}

// Whether each plot has gained no more than its west and east neighbors had at the start, and only
// across the west sides of the first `done` plots.
spec fn has_crossed(grid: Grid, now: [Size], start: [Size], done: Int) -> Bool {
  grid.size() == now.size == start.size and every plot in 0..grid.size() {
    now[plot]
      <= start[plot]
        + (if grid.column_of(plot) > 0 and plot < done { start[plot - 1] } else { 0 })
        + (if grid.column_of(plot) < grid.columns - 1 and plot + 1 < done {
          start[plot + 1]
        } else {
          0
        })
  }
}

// The same of its north and south neighbors, across the south sides of the first `done` plots.
spec fn has_descended(grid: Grid, now: [Size], start: [Size], done: Int) -> Bool {
  grid.size() == now.size == start.size and every plot in 0..grid.size() {
    (north, south) = (plot - grid.columns, plot + grid.columns)
    now[plot]
      <= start[plot]
        + (if 0 <= north < done { start[north] } else { 0 })
        + (if south < grid.size() and plot < done { start[south] } else { 0 })
  }
}

fn flow_down(edit water: Water, ground: [Ground], depths: [Size], slope: Slope) {
  claim has_descended(water.grid, water.surface, old water.surface, water.grid.size())
  claim has_descended(water.grid, water.soil, old water.soil, water.grid.size())

  grid = water.grid
  (surface, soil) = (free_to_flow(water, depths), copy water.soil)
  for plot in 0..grid.size() {
    invariant has_descended(grid, water.surface, old water.surface, plot)
    invariant has_descended(grid, water.soil, old water.soil, plot)

    south = grid.beside(plot, :south)
    sliding = slide(ground[plot].fall_south, slope)
    amount = net_flow(surface[plot], surface[south], sliding)

    // The last row has no plot below it, so its runoff leaves the plain.
    if south == plot {
      water.leave_downhill(plot, max(amount, 0))
    } else {
      exchange(edit water, plot, south, amount)
      even_out(edit water, plot, south, soil[plot] - soil[south])
    }
  }
}

// A hollow keeps its water, until it's full and spills over.
fn free_to_flow(water: Water, depths: [Size]) -> List<Size> {
  List.filled_by(depths.size, plot => max(water.surface[plot] - depths[plot], 0))
}

// The share of the surface water that this fall carries off in a day.
fn slide(fall: Fall, slope: Slope) -> Sliding { fall * slope * slides_on_steepest_slope / 100_000 }

// Water spreads from the deeper of two plots, and slides from the higher.
fn net_flow(here: Size, there: Size, sliding: Sliding) -> Int {
  claim -there <= result <= here

  (near, far) = (gauge(here), gauge(there))
  ((near - far) * spreads_over_surface + (near + far) * sliding / 2) / whole
}

// A negative amount flows the other way.
fn exchange(edit water: Water, from: Size, to: Size, amount: Int) {
  proved require water.grid.are_near(from, to)

  if amount > 0 { water.run_off(from, to, amount) } else { water.run_off(to, from, -amount) }
}

fn even_out(edit water: Water, from: Size, to: Size, excess: Int) {
  proved require water.grid.are_near(from, to)

  amount = gauge(excess.abs()) * seeps_through_soil / whole
  if excess > 0 { water.seep(from, to, amount) } else { water.seep(to, from, amount) }
}

// It's rounded up, so that the last drop goes too.
fn share_of(amount: Size, share: Share) -> Size { (gauge(amount) * share + whole - 1) / whole }

// The steepest slope is called a fall of 2 in 100, which is typical of real banded plains.
pub fn fall_in_percent(slope: Slope) -> Text { (F64(slope) / 50.0).to_fixed(1) }
