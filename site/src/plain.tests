import ./aerial { Aerial }
import ./water { millimeter }

const field = Grid { columns: 56, rows: 72 }

fn Plain.pass_days(edit self, days: Size, rainfall: Rainfall, slope: Slope = 0) {
  for _ in 0..days { @pass_day(Conditions { rainfall, slope }) }
}

// An evenly sloping plain that was sown all over, and has had a wet year.
fn meadow() -> Plain {
  var plain = Plain(field)
  for edit ground in plain.ground { (ground.fall_east, ground.fall_south) = (0, 1000) }
  for plot in 0..field.size() { plain.sow(plot, 6) }
  plain.pass_days(365, 900)
  plain
}

test "a plain with no seed stays bare in any rain, until it's sown" {
  var plain = Plain(field)
  plain.pass_days(400, 1000)
  expect plain.is_dead() and plain.water.used == 0

  plain.sow(1220, 6)
  plain.pass_days(400, 1000)
  expect plain.sward.cover() > 100
}

test "heavy rain covers the plain, and with none the grass dies" {
  var plain = meadow()
  expect plain.sward.cover() > 700

  plain.pass_days(365, 0)
  expect plain.sward.grass.all(grass => grass == 0)
}

// Lowers the rain by 2 mm a day from a wet year's, and then gives the grass time to settle.
fn dried_to(rainfall: Rainfall, slope: Slope = 0) -> Plain {
  var plain = meadow()
  for fall in 0..900 - rainfall by 2 { plain.pass_days(1, 900 - fall, slope) }
  plain.pass_days(700, rainfall, slope)
  plain
}

fn Plain.is_green(self, plot: Size) -> Bool { @sward.grass[plot] >= sward.thick }

fn all_plots() -> List<Size> { List.filled_by(field.size(), plot => plot) }

test "on level ground, little rain makes spots and more makes a maze" {
  set_time_limit(120s)
  (spots, maze) = (Aerial.of_plain(dried_to(350)), Aerial.of_plain(dried_to(650)))
  expect 100 < spots.cover() < 300 and spots.patches()[0] < 50
  expect 400 < maze.cover() < 600 and maze.patches()[0] > 300
}

test "on a slope the grass forms bands across it, which climb" {
  set_time_limit(120s)
  var plain = dried_to(600, slope: 80)
  plain.pass_days(1500, 600, slope: 80)
  before = Aerial.of_plain(plain)
  expect before.edges_facing(:north) > 2 * before.edges_facing(:east)

  plain.pass_days(60, 600, slope: 80)
  after = Aerial.of_plain(plain)
  (uphill, downhill) = (after.greened_from(:south, before), after.greened_from(:north, before))
  expect uphill > 40 and uphill > 5 * downhill
}

test "a clump feeds itself, and leaves the ground between drier" {
  plain = dried_to(400)
  green = all_plots().filter(plot => plain.is_green(plot))
  bare = all_plots().filter(plot => plain.sward.grass[plot] < millimeter)
  expect green.sum(plot => plain.water.soil[plot]) / green.size
    > bare.sum(plot => plain.water.soil[plot]) / bare.size
}

test "an even meadow that has no time to form clumps dies of a fall that clumps survive" {
  var plain = meadow()
  plain.pass_days(365, 350)
  expect plain.sward.cover() == 0
}

test "rain that kept the grass alive isn't enough to bring it back" {
  set_time_limit(120s)
  var plain = dried_to(350)
  plain.pass_days(400, 100)
  plain.pass_days(700, 350)
  expect plain.sward.cover() == 0

  plain.pass_days(700, 700)
  expect plain.sward.cover() > 300
}

test "seed takes in a hollow, in rain that's too light for seed alone" {
  var sown = Plain(field), dug = Plain(field)
  place = Vec2 { x: 28, y: 55 }
  dug.dig(place)
  for plot in land.plots_within(field, place, 5) {
    sown.sow(plot, 12)
    dug.sow(plot, 12)
  }

  sown.pass_days(700, 200, slope: 50)
  dug.pass_days(700, 200, slope: 50)
  expect sown.sward.cover() == 0 and dug.sward.cover() > 5
}

// Puts 100 mm on a plot's surface, and 100 mm in its soil.
fn Plain.drench(edit self, plot: Size) {
  @water.rain_on(plot, 200 * millimeter)
  @water.soak_in(plot, 100 * millimeter)
}

// Passes a day on a plain and on a twin that has one plot drenched. Their water should then differ
// only in that plot and the eight around it.
fn expect_water_to_stay_near(dawn: Plain, plot: Size, conditions: Conditions) {
  var plain = copy dawn, twin = copy dawn
  twin.drench(plot)
  plain.pass_day(conditions)
  twin.pass_day(conditions)

  grid = dawn.grid
  for other in 0..grid.size() {
    is_near = (grid.column_of(other) - grid.column_of(plot)).abs() <= 1
      and (grid.row_of(other) - grid.row_of(plot)).abs() <= 1
    expect is_near or twin.water.surface[other] == plain.water.surface[other]
    expect is_near or twin.water.soil[other] == plain.water.soil[other]
  }

  expect twin.water.soil[plot] > plain.water.soil[plot]
}

test "on a dry day, one plot's water reaches only the eight around it" {
  set_time_limit(120s)
  dry = Plain(land.whole_plain)
  for slope in [0, 75, 100] {
    var left_alone = copy dry
    left_alone.pass_day(Conditions { rainfall: 0, slope })
    expect left_alone.water.surface.sum() + left_alone.water.soil.sum() == 0

    for row in [0, 56, 111] {
      for column in [0, 84, 167] {
        plot = dry.grid.plot_at(column, row) else panic("it's on the plain")
        expect_water_to_stay_near(dry, plot, Conditions { rainfall: 0, slope })
      }
    }
  }
}

test "in any weather, what's in one plot at dawn matters only to the eight around it" (
  rainfall: Rainfall,
) {
  set_time_limit(120s)
  var wet = Plain(Grid { columns: 6, rows: 5 })
  wet.pass_days(20, 1000)
  for slope in 0..=100 {
    for plot in 0..wet.grid.size() {
      expect_water_to_stay_near(wet, plot, Conditions { rainfall, slope })
    }
  }
}
