import ./water

pub fn bare_world() -> World { World { plain: Plain(whole_plain) } }

test "the grass comes back from a drought, but needs more rain than it did to hold on" {
  set_time_limit(8m)
  var world = World()
  world.obey(:start_drought)
  while world.readings().drought != :settling {
    for _ in 0..30 { world.pass_day() }
  }

  chart = world.readings().chart
  gap = chart.widest_gap else panic("the two lines should differ")
  expect gap.in_decline - gap.in_recovery > 150
  expect chart.decline[0].cover < 30 and chart.now.cover > 400
}

test "seed falls within the sower's reach, even at the edge of the plain" {
  for place in [Vec2 { x: 150, y: 4 }, Vec2 { x: -2, y: 111 }] {
    var world = bare_world()
    world.obey(:sow(place))
    expect world.plain.sward.seeds.sum() > 0
    for plot, seeds in world.plain.sward.seeds {
      expect seeds == 0 or (land.center_of(whole_plain, plot) - place).length() <= sowing_reach
    }
  }
}

test "a plain with no seed is dead, and sowing it makes it dormant" {
  var world = bare_world()
  expect world.readings().life == :dead
  world.obey(:sow(vec2(80, 50)))
  expect world.readings().life == :dormant
}

fn World.pass_days(edit self, days: Size) {
  for _ in 0..days { @pass_day() }
}

test "twenty dry years rot the last seed, and then only sowing brings the grass back" {
  set_time_limit(15m)
  var world = World()
  world.obey(:set_rainfall(0))
  world.pass_days(7400)
  expect world.readings().life == :dormant
  world.pass_days(100)
  expect world.readings().life == :dead

  world.obey(:set_rainfall(1000))
  world.pass_days(1000)
  expect world.readings().life == :dead

  world.obey(:sow(vec2(84, 56)))
  expect world.readings().life == :dormant
  world.pass_days(365)
  expect world.readings().life == :green
}

test "grass that takes in a hollow isn't said to have gone" {
  set_time_limit(8m)
  var world = bare_world()
  world.obey(:set_rainfall(50))
  world.pass_days(900)
  world.obey(:dig(vec2(60, 70)))
  world.obey(:sow(vec2(60, 70)))
  world.pass_days(365)
  expect world.plain.sward.grass.count(grass => grass >= sward.thick) >= 5
  expect world.readings().chart.now.cover == 0
  expect world.readings().life == :green
}

test "seed that has all sprouted, and been grazed, isn't said to be waiting for rain" {
  set_time_limit(8m)
  var world = bare_world()
  world.obey(:set_slope(0))
  world.pass_days(400)
  world.obey(:graze(vec2(78, 56)))
  world.obey(:sow(vec2(78, 56)))
  world.pass_days(45)
  expect world.plain.sward.seeds.sum() == 0 and world.plain.sward.grass.sum() > 0
  expect world.readings().life == :sparse
}

fn World.depths_of_hollows(self) -> List<Int> {
  @hollows().map(hollow => hollow.depth / water.millimeter)
}

fn World.count_green(self, plots: [Size]) -> Size {
  plots.count(plot => @plain.sward.grass[plot] >= sward.thick)
}

fn World.plots_as_deep_as(self, millimeters: Size) -> List<Size> {
  List
    .filled_by(whole_plain.size(), plot => Size(plot))
    .filter(plot => @plain.hollows.depths[plot] == millimeters * water.millimeter)
}

test "an old hollow keeps its grass when another is dug below it, and gives way to one across it" {
  set_time_limit(8m)
  var world = World()
  world.obey(:set_rainfall(200))
  world.pass_days(1500)
  world.obey(:dig(vec2(30, 70)))
  for _ in 0..3 { world.obey(:sow(vec2(30, 71))) }
  world.pass_days(1600)
  first = world.plots_as_deep_as(140)
  expect first.size == 29 and world.count_green(first) == 24

  if each(true, false) {
    world.obey(:dig(vec2(30, 78)))
    expect world.depths_of_hollows() == [140, 300] and world.plots_as_deep_as(140) == first
    world.pass_days(365)
    expect world.count_green(first) == 24
  } else {
    world.obey(:dig(vec2(30, 71)))
    expect world.depths_of_hollows() == [300] and world.plots_as_deep_as(140) == []
    expect world.plots_as_deep_as(300).count(plot => first.has(plot)) == 18
  }
}

fn plot_at(column: Int, row: Int) -> Size {
  whole_plain.plot_at(column, row) else panic("it's on the plain")
}

fn World.is_green(self, column: Int, row: Int) -> Bool {
  @plain.sward.grass[plot_at(column, row)] >= sward.thick
}

// The row of the upper edge of the next band, going down the slope from this plot.
fn World.next_band(self, column: Int, from_row: Int) -> Int {
  var row = from_row
  while @is_green(column, row) { row += 1 }
  while not @is_green(column, row) { row += 1 }
  row
}

// Bands climb anyway, so this compares the plain with a twin whose goats weren't called.
test "runoff pours through a gap that's grazed in a band, and the band below bulges to meet it" {
  set_time_limit(8m)
  (column, row) = each((36, 67), (80, 53), (20, 77))
  var grazed = World(), twin = World()
  grazed.obey(:graze(vec2(F32(column), F32(row))))
  grazed.pass_days(200)
  twin.pass_days(200)
  expect twin.is_green(column, row) and not grazed.is_green(column, row)

  below = plot_at(column, row + 5)
  expect grazed.plain.water.surface[below] * 3 > twin.plain.water.surface[below] * 4

  // It gains on its twin under the gap, and not further along.
  grazed.pass_days(200)
  twin.pass_days(200)
  expect grazed.next_band(column, row + 3) <= twin.next_band(column, row + 3) - 2
  for aside in [column - 16, column + 16] {
    expect grazed.next_band(aside, row + 3) == twin.next_band(aside, row + 3)
  }
}

// The claims say nothing of a call that panics, which would stop the page's frames. These places
// are on the plain, on its edges and off it, and near enough for one hollow to crowd another.
type Across = Int where 0 <= it < 8
const columns: [F32; 8] = [-900, -3, 0, 4.5, 9, 80, 168, 171]
const rows: [F32; 8] = [-900, -3, 0, 4.5, 9, 50, 112, 115]

type Step =
  | set_weather(Conditions)
  | start_drought
  | stop_drought
  | start_count
  | stop_count
  | graze(Across, Across)
  | sow(Across, Across)
  | dig(Across, Across)

type Steps = List<Step> where it.size <= 12

fn Step.orders(self) -> List<Order> {
  match self {
    :set_weather(weather) => [:set_rainfall(weather.rainfall), :set_slope(weather.slope)]
    :start_drought => [:start_drought]
    :stop_drought => [:stop_drought]
    :start_count => [:start_count]
    :stop_count => [:stop_count]
    :graze(x, y) => [:graze(vec2(columns[x], rows[y]))]
    :sow(x, y) => [:sow(vec2(columns[x], rows[y]))]
    :dig(x, y) => [:dig(vec2(columns[x], rows[y]))]
  }
}

test "the world goes on, and accounts for the rain on its dot, whatever is ordered" (steps: Steps) {
  set_time_limit(8m)
  var world = bare_world(), fallen = 0, left_out = 0
  for step in steps {
    if step == :start_count { left_out = fallen }
    if step == :stop_count { left_out = 0 }
    for order in step.orders() { world.obey(order) }
    world.pass_day()
    readings = world.readings()
    fallen += readings.chart.now.rainfall * 1000 / 365
    expect readings.ledger.rained == (fallen - left_out) / 1000
  }

  expect world.day() == steps.size
}

// The true millimeters in each of the five places, since the first day.
fn World.depths(self) -> List<F64> {
  water = @plain.water
  amounts: List<Int> = [
    water.used,
    water.evaporated,
    water.gone_downhill,
    water.soil.sum(),
    water.surface.sum(),
  ]
  amounts.map(amount => F64(amount) / 18_816_000.0)
}

// The model is a twin that never counts, whose figures are copied out twice and subtracted.
test "a count shows what has happened since, and changes nothing else" (steps: Steps) {
  set_time_limit(15m)
  var world = bare_world(), twin = bare_world(), copied: World? = none
  for step in [Step.start_count] + steps + [Step.stop_count] {
    for order in step.orders() {
      world.obey(order)
      match order {
        :start_count => copied = twin
        :stop_count => copied = none
        else => twin.obey(order)
      }
    }

    world.pass_day()
    twin.pass_day()
    (shown, uncounted) = (world.readings(), twin.readings())
    expect Readings { ..shown, ledger: uncounted.ledger, days_counted: none } == uncounted
    if copied is some(then) {
      Ledger { used, evaporated, gone_downhill, soil, surface, .. } = shown.ledger
      figures: List<Int> = [used, evaporated, gone_downhill, soil, surface]
      expect shown.days_counted == twin.day() - then.day()
      for k, figure in figures {
        expect (F64(figure) - (twin.depths()[k] - then.depths()[k])).abs() < 1.0
      }
    } else {
      expect shown == uncounted
    }
  }

  expect world.sight() == twin.sight()
}
