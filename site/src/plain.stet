// The plain: its land, its water and its grass, from one day to the next. The world's rules are
// stated here. Other modules can only change a Plain through these methods.
import random
import shading { Vec2 }
import ./grid { Grid }
import ./hollows { Hollows }
import ./land { Ground }
import ./roots { total_around }
import ./runoff { Rainfall, Slope }
import ./sward { Seeds, Sward }
import ./water { Water }

// A plot sheds a seed, or loses one, about once in this many days.
const days_between_seeds = 700

pub data Conditions { rainfall: Rainfall, slope: Slope }

// Water's own claim says that every unit of rain is somewhere.
pub type Plain {
  pub readonly grid: Grid,
  pub readonly ground: List<Ground>,
  pub readonly water: Water,
  pub readonly sward: Sward,
  pub readonly hollows: Hollows,
  pub readonly day: Size = 0,
  chance: random.Rng,
}
  claim @water.grid == @grid and @grid.size() == @ground.size == @sward.grass.size
  // All the grass that has ever grown was paid for with water.
  claim @sward.grown() == @water.used
  claim every method { @grid == old @grid }
  // Only the passing of a day moves water or adds grass, and only that or sowing adds seed.
  claim every method except [pass_day] { @has_stood_still_since(old self) }
  claim every method except [pass_day, sow] { @has_only_been_cut_since(old self) }

// A new plain is bare and dry, and has no seed.
pub fn Plain.new(grid: Grid) -> Plain {
  claim result.grid == grid and result.is_dead() and result.water.rained == 0

  Plain {
    grid,
    ground: land.survey(grid),
    water: Water(grid),
    sward: Sward(grid.size()),
    hollows: Hollows(grid.size()),
    chance: random.new(1),
  }
}

// Whether one day has passed, and added exactly a day's share of this rainfall.
pub spec fn Plain.is_a_day_of_rain_after(self, dawn: Plain, rainfall: Rainfall) -> Bool {
  @day == dawn.day + 1
    and @water.rained == dawn.water.rained + @grid.size() * (rainfall * 1000 / 365)
}

// Whether no plot has more water than it and the eight around it had at dawn, with their day's
// rain.
pub spec fn Plain.has_water_only_from_nearby(self, dawn: Plain, rainfall: Rainfall) -> Bool {
  @grid == dawn.grid and every plot in 0..@grid.size() {
    @water.held_by(plot) <= dawn.water.held_nearby(plot, rainfall * 1000 / 365)
  }
}

// Whether each plot is still dry, if it and the eight around it were dry at dawn.
pub spec fn Plain.has_stayed_dry_since(self, dawn: Plain) -> Bool {
  @grid == dawn.grid and every plot in 0..@grid.size() {
    @water.held_by(plot) == 0
      or any other in 0..@grid.size() { @grid.touch(plot, other) and dawn.water.held_by(other) > 0 }
  }
}

// Whether no plot has grown by more than its own plants drew, which `Water.draw` takes from within
// their reach, or by more than the water that was in that reach at dawn.
pub spec fn Plain.has_paid_for_growth_since(self, dawn: Plain) -> Bool {
  @grid == dawn.grid and every plot in 0..@grid.size() {
    growth = @sward.grass[plot] - dawn.sward.grass[plot]
    growth <= @water.drawn_by(plot) - dawn.water.drawn_by(plot)
      and growth <= total_around(@grid, dawn.water.soil, plot)
  }
}

// Whether each plot that has grass, or has gained seed, had seed in it at dawn, or grass in it or
// beside it.
pub spec fn Plain.has_spread_only_from(self, dawn: Plain) -> Bool {
  @grid == dawn.grid and every plot in 0..@grid.size() {
    if @sward.grass[plot] > 0 or @sward.seeds[plot] > dawn.sward.seeds[plot] {
      dawn.sward.can_green(@grid, plot)
    }
  }
}

// Whether no time has passed, no water has moved and no plot has gained grass.
pub spec fn Plain.has_stood_still_since(self, earlier: Plain) -> Bool {
  @grid == earlier.grid
    and @day == earlier.day
    and identical(@water, earlier.water)
    and every plot in 0..@grid.size() { @sward.grass[plot] <= earlier.sward.grass[plot] }
}

// The same, and nothing has been sown.
pub spec fn Plain.has_only_been_cut_since(self, earlier: Plain) -> Bool {
  @has_stood_still_since(earlier) and @sward.seeds == earlier.sward.seeds
}

pub fn Plain.pass_day(edit self, conditions: Conditions) {
  // The rain that's accounted for is the rain that the student chose, and it falls evenly.
  claim @is_a_day_of_rain_after(old self, conditions.rainfall)
  claim never uses Water.rain_on except [runoff.rain]

  // Water can't jump across the plain, whatever code moves it.
  claim @has_water_only_from_nearby(old self, conditions.rainfall)
  claim if conditions.rainfall == 0 { @has_stayed_dry_since(old self) }

  // The runoff follows the slope that the student chose.
  claim before runoff.flow(slope: slope) { slope == conditions.slope }

  // Plants grow only by spending water within reach of their roots.
  claim @has_paid_for_growth_since(old self)

  // Bare ground greens only from seed or a neighbor, and seed only falls from grass.
  claim every plot in 0..@grid.size() {
    if @sward.grass[plot] > 0 { (old @sward).can_green(@grid, plot) }
  }

  claim every plot in 0..@grid.size() {
    if @sward.seeds[plot] > (old @sward.seeds)[plot] { @sward.grass[plot] > 0 }
  }

  // No amount of rain brings a dead plain back to life.
  claim if old @is_dead() { @is_dead() }

  @sward.grow(edit @water, @grid)
  @sward.wither()
  for _ in 0..@grid.size().ceil_div(days_between_seeds) {
    @sward.shed_or_rot(@chance.below(@grid.size()))
  }

  runoff.rain(edit @water, conditions.rainfall)
  runoff.soak_and_dry(edit @water, @ground, @sward.grass, @hollows.depths)
  spec soaked = @water
  runoff.flow(edit @water, @ground, @hollows.depths, conditions.slope)
  proof rain_adds_up_nearby(old @water, soaked, runoff.daily_rain(conditions.rainfall))
  proof dry_plots_add_up_to_nothing(old @water)
  @hollows.silt_up()
  @day += 1
}

// These two take what's known of each plot to the nine that `held_nearby` adds up.

proof fn rain_adds_up_nearby(dawn: Water, later: Water, rain: Size) {
  require dawn.grid == later.grid
  require every plot in 0..dawn.grid.size() { later.held_by(plot) <= dawn.held_by(plot) + rain }
  claim every plot in 0..dawn.grid.size() {
    later.held_nearby(plot, 0) <= dawn.held_nearby(plot, rain)
  }
}

proof fn dry_plots_add_up_to_nothing(dawn: Water) {
  claim every plot in 0..dawn.grid.size() {
    dawn.held_nearby(plot, 0) == 0 or any other in 0..dawn.grid.size() {
      dawn.grid.touch(plot, other) and dawn.held_by(other) > 0
    }
  }
}

// Whether there's no grass and no seed anywhere.
pub fn Plain.is_dead(self) -> Bool {
  @sward.grass.all(grass => grass == 0) and @sward.seeds.all(seeds => seeds == 0)
}

pub fn Plain.sow(edit self, plot: Size, seeds: Seeds) {
  claim @sward.grass == old @sward.grass
  claim every other in 0..@grid.size() {
    other == plot or @sward.seeds[other] == (old @sward.seeds)[other]
  }

  @sward.sow(plot, seeds)
}

pub fn Plain.graze(edit self, plot: Size, bite: Size) {
  claim every other in 0..@grid.size() {
    @sward.grass[other]
      == max((old @sward.grass)[other] - (if other == plot { bite } else { 0 }), 0)
  }

  @sward.cut(plot, bite)
}

// Whether all the grass that's more than nine plots from this place is as it was earlier.
pub spec fn Plain.is_uprooted_only_around(self, place: Vec2, earlier: Plain) -> Bool {
  @grid == earlier.grid and every plot in 0..@grid.size() {
    @sward.grass[plot] == earlier.sward.grass[plot]
      or (land.center_of(@grid, plot) - place).length() <= 9
  }
}

// Digging uproots the grass in its way, but it moves no water and brings no seed.
pub fn Plain.dig(edit self, center: Vec2) {
  claim @is_uprooted_only_around(center, old self)
  claim @hollows.are_spared_by_dig(@grid, center, old @hollows)

  for plot in @hollows.dig(@grid, center) { @sward.cut(plot, @sward.grass[plot]) }
}
