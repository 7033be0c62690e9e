// Where every unit of rain is. Other modules decide how much water moves, but they can only move it
// through these methods, so none is made or lost whatever they ask for.

// A unit is enough water to cover one plot a thousandth of a millimeter deep.
pub const millimeter = 1000

// Rates are reckoned from a gauge that reads up to ten meters, which is far more than a plot ever
// holds. A product of two readings can't overflow, and not testing for that nearly doubles the
// speed.
const top_of_gauge = 10_000 * millimeter
pub type Reading = Int where 0 <= it <= top_of_gauge

pub fn gauge(amount: Size) -> Reading { min(amount, top_of_gauge) }

// `surface` and `soil` hold each plot's water. The other fields are totals since the first day.
pub type Water {
  pub readonly surface: List<Size>,
  pub readonly soil: List<Size>,
  pub readonly rained: Size = 0,
  pub readonly used: Size = 0,
  pub readonly evaporated: Size = 0,
  pub readonly gone_downhill: Size = 0,
}
  claim @surface.size == @soil.size
  claim @rained == @surface.sum() + @soil.sum() + @used + @evaporated + @gone_downhill

pub fn Water.new(plots: Size) -> Water {
  claim result.soil.size == plots and result.rained == 0

  Water { surface: List.filled(plots, 0), soil: List.filled(plots, 0) }
}

pub fn Water.rain_on(edit self, plot: Size, amount: Size) {
  @surface[plot] += amount
  @rained += amount
}

// Each of the other methods moves the amount that's asked for, or all there is if that's less.

pub fn Water.run_off(edit self, from: Size, to: Size, amount: Size) {
  moved = min(amount, @surface[from])
  @surface[from] -= moved
  @surface[to] += moved
}

pub fn Water.leave_downhill(edit self, plot: Size, amount: Size) {
  moved = min(amount, @surface[plot])
  @surface[plot] -= moved
  @gone_downhill += moved
}

pub fn Water.soak_in(edit self, plot: Size, amount: Size) {
  moved = min(amount, @surface[plot])
  @surface[plot] -= moved
  @soil[plot] += moved
}

pub fn Water.seep(edit self, from: Size, to: Size, amount: Size) {
  moved = min(amount, @soil[from])
  @soil[from] -= moved
  @soil[to] += moved
}

pub fn Water.evaporate(edit self, plot: Size, from_surface: Size, from_soil: Size) {
  (off_surface, off_soil) = (min(from_surface, @surface[plot]), min(from_soil, @soil[plot]))
  @surface[plot] -= off_surface
  @soil[plot] -= off_soil
  @evaporated += off_surface + off_soil
}

// Gives water from the soil to a plant, and returns how much it got.
pub fn Water.draw(edit self, plot: Size, amount: Size) -> Size {
  drawn = min(amount, @soil[plot])
  @soil[plot] -= drawn
  @used += drawn
  drawn
}
