// The grass, and the seed that lies in the ground. Grass is measured by the water that it took to
// grow, so a unit of water makes a unit of grass.
import ./grid { Grid }
import ./roots { total_around }
import ./water { Water, gauge, millimeter }

pub const most_seeds = 12
pub type Seeds = Int where 0 <= it <= most_seeds

// Grass this thick covers the ground, and sets seed.
pub const thick = 12 * millimeter

pub const most_seeds_shed = 2
const vigor_of_a_seed = 150 * millimeter
const wet_enough_for_any_seed = 24 * millimeter
const percent_withering = 5

// Each plot loses this much besides its share, so that a few thin blades can't linger forever.
const least_withering = 8

// `lost` is all the grass that has withered or been cut.
pub type Sward {
  pub readonly grass: List<Size>,
  pub readonly seeds: List<Seeds>,
  pub readonly lost: Size = 0,
}
  claim @grass.size == @seeds.size

pub fn Sward.new(plots: Size) -> Sward {
  Sward { grass: List.filled(plots, 0), seeds: List.filled(plots, 0) }
}

// All the grass that has ever grown.
pub spec fn Sward.grown(self) -> Int { @grass.sum() + @lost }

// Whether the plot has seed in it, or grass in it or beside it.
pub spec fn Sward.can_green(self, grid: Grid, plot: Size) -> Bool {
  require plot < grid.size() == @grass.size

  @seeds[plot] > 0 or total_around(grid, @grass, plot) > 0
}

// A day's growth. Nothing else adds grass.
pub fn Sward.grow(edit self, edit water: Water, grid: Grid) {
  require grid.size() == @grass.size == water.soil.size
  proved require grid == water.grid
  claim grid == water.grid and grid.size() == @grass.size and water.rained == old water.rained
  claim @grown() - old @grown() == water.used - old water.used

  // Each plot gains just what its own plants drew.
  claim every plot in 0..grid.size() {
    @grass[plot] - (old @grass)[plot] == water.drawn_by(plot) - (old water).drawn_by(plot)
  }

  claim every plot in 0..grid.size() {
    @grass[plot] <= (old @grass)[plot] + total_around(grid, old water.soil, plot)
      and (@grass[plot] == 0 or (old self).can_green(grid, plot))
      and @seeds[plot] <= (old @seeds)[plot]
  }

  before = copy @grass
  for plot in 0..grid.size() {
    // Earlier plots have only drawn the soil down, so this one finds no more than the day began
    // with.
    invariant every other in 0..grid.size() {
      water.soil[other] <= (old water.soil)[other] and @seeds[other] <= (old @seeds)[other]
    }

    var vigor = vigor_of_grass(grid, before, plot)
    if is_wet_enough(@seeds[plot], water.soil[plot]) {
      @seeds[plot] -= 1
      vigor += vigor_of_a_seed
    }

    if vigor > 0 { @grass[plot] += roots.drink(edit water, grid, plot, vigor) }
  }
}

// Grass sends out runners, so a plot's new shoots come as much from each neighbor as from itself.
fn vigor_of_grass(grid: Grid, grass: [Size], plot: Size) -> Size {
  require plot < grid.size() == grass.size
  claim if result > 0 { total_around(grid, grass, plot) > 0 }

  neighbors = grass[grid.beside(plot, :west)]
    + grass[grid.beside(plot, :east)]
    + grass[grid.beside(plot, :north)]
    + grass[grid.beside(plot, :south)]
  (grass[plot] + neighbors) / 5
}

// Seeds differ in how much water wakes them, so the more there are, the sooner one sprouts.
fn is_wet_enough(seeds: Seeds, soil: Size) -> Bool {
  seeds > 0 and soil >= wet_enough_for_any_seed - seeds * millimeter
}

pub fn Sward.wither(edit self) {
  claim @grown() == old @grown() and @seeds == old @seeds
  claim every plot in 0..@grass.size { @grass[plot] <= (old @grass)[plot] }

  for plot in 0..@grass.size {
    @cut(plot, gauge(@grass[plot]) * percent_withering / 100 + least_withering)
  }
}

// Takes away this much grass, or all there is.
pub fn Sward.cut(edit self, plot: Size, amount: Size) {
  taken = min(amount, @grass[plot])
  @grass[plot] -= taken
  @lost += taken
}

pub fn Sward.sow(edit self, plot: Size, seeds: Seeds) {
  @seeds[plot] = min(@seeds[plot] + seeds, most_seeds)
}

// Thick grass drops a seed in its own plot. Anywhere else, a seed rots.
pub fn Sward.shed_or_rot(edit self, plot: Size) {
  if @grass[plot] < thick {
    @seeds[plot] = max(@seeds[plot] - 1, 0)
  } else if @seeds[plot] < most_seeds_shed {
    @seeds[plot] += 1
  }
}

// The share of the plots that are covered by grass, in tenths of a percent.
pub fn Sward.cover(self) -> Size {
  spec covered = @grass.count(grass => grass >= thick)
  claim if @grass.size > 0 {
    result * @grass.size <= covered * 1000 < (result + 1) * @grass.size
  }

  @grass.count(grass => grass >= thick) * 1000 / max(@grass.size, 1)
}
