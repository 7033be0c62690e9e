import ./aerial { Aerial }
import ./water { millimeter }

const field = Grid { columns: 56, rows: 72 }

fn Plain.pass_days(edit self, days: Size, rainfall: Rainfall, slope: Slope = 0) {
  for _ in 0..days { @pass_day(Conditions { rainfall, slope }) }
}

// An evenly sloping plain that was sown all over, and has had a wet year.
fn meadow() -> Plain {
  var plain = Plain(field)
  for edit ground in plain.ground { (ground.fall_east, ground.fall_south) = (0, 1000) }
  for plot in 0..field.size() { plain.sow(plot, 6) }
  plain.pass_days(365, 900)
  plain
}

test "a plain with no seed stays bare in any rain, until it's sown" {
  var plain = Plain(field)
  plain.pass_days(400, 1000)
  expect plain.is_dead() and plain.water.used == 0

  plain.sow(1220, 6)
  plain.pass_days(400, 1000)
  expect plain.sward.cover() > 100
}

test "heavy rain covers the plain, and with none the grass dies" {
  var plain = meadow()
  expect plain.sward.cover() > 700

  plain.pass_days(365, 0)
  expect plain.sward.grass.all(grass => grass == 0)
}

// Lowers the rain by 2 mm a day from a wet year's, and then gives the grass time to settle.
fn dried_to(rainfall: Rainfall, slope: Slope = 0) -> Plain {
  var plain = meadow()
  for fall in 0..900 - rainfall by 2 { plain.pass_days(1, 900 - fall, slope) }
  plain.pass_days(700, rainfall, slope)
  plain
}

fn Plain.is_green(self, plot: Size) -> Bool { @sward.grass[plot] >= sward.thick }

fn all_plots() -> List<Size> { List.filled_by(field.size(), plot => plot) }

test "on level ground, little rain makes spots and more makes a maze" {
  set_time_limit(120s)
  (spots, maze) = (Aerial.of_plain(dried_to(350)), Aerial.of_plain(dried_to(650)))
  expect 100 < spots.cover() < 300 and spots.patches()[0] < 50
  expect 400 < maze.cover() < 600 and maze.patches()[0] > 300
}

test "on a slope the grass forms bands across it, which climb" {
  set_time_limit(120s)
  var plain = dried_to(600, slope: 80)
  plain.pass_days(1500, 600, slope: 80)
  before = Aerial.of_plain(plain)
  expect before.edges_facing(:north) > 2 * before.edges_facing(:east)

  plain.pass_days(60, 600, slope: 80)
  after = Aerial.of_plain(plain)
  (uphill, downhill) = (after.greened_from(:south, before), after.greened_from(:north, before))
  expect uphill > 40 and uphill > 5 * downhill
}

test "a clump feeds itself, and leaves the ground between drier" {
  plain = dried_to(400)
  green = all_plots().filter(plot => plain.is_green(plot))
  bare = all_plots().filter(plot => plain.sward.grass[plot] < millimeter)
  expect green.sum(plot => plain.water.soil[plot]) / green.size
    > bare.sum(plot => plain.water.soil[plot]) / bare.size
}

test "an even meadow that has no time to form clumps dies of a fall that clumps survive" {
  var plain = meadow()
  plain.pass_days(365, 350)
  expect plain.sward.cover() == 0
}

test "rain that kept the grass alive isn't enough to bring it back" {
  set_time_limit(120s)
  var plain = dried_to(350)
  plain.pass_days(400, 100)
  plain.pass_days(700, 350)
  expect plain.sward.cover() == 0

  plain.pass_days(700, 700)
  expect plain.sward.cover() > 300
}

test "seed takes in a hollow, in rain that's too light for seed alone" {
  var sown = Plain(field), dug = Plain(field)
  place = Vec2 { x: 28, y: 55 }
  dug.dig(place)
  for plot in land.plots_within(field, place, 5) {
    sown.sow(plot, 12)
    dug.sow(plot, 12)
  }

  sown.pass_days(700, 200, slope: 50)
  dug.pass_days(700, 200, slope: 50)
  expect sown.sward.cover() == 0 and dug.sward.cover() > 5
}
