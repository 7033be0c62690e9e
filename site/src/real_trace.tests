// The trace and its sentence on the real plain, through years of weather. These open no page.
import ./helpers { opening_question }
import ./trace { Chart, Mark }
import ./trace_words { describe, finding, percent }
import ./world { Order, World }

// Gives the orders, waits, and returns the chart as it then is.
fn follow(edit world: World, orders: [Order], days: Size) -> Chart {
  for order in orders { world.obey(order) }
  for _ in 0..days { world.pass_day() }
  world.readings().chart
}

// Whether a line has a mark for each 10 mm in this range, and no others.
fn spans(line: [Mark], least: Int, most: Int) -> Bool {
  line.map(mark => Int(mark.rainfall))
    == List.filled_by((most - least) / 10 + 1, k => least + 10 * k)
}

// A mark's millimeters, and its cover as the page rounds it.
fn rain_and_percent(mark: Mark) -> (Int, Int) { (mark.rainfall, percent(mark.cover)) }

test "a rise that came before the decline is no recovery from it" {
  set_time_limit(8m)
  var world = World()
  _ = follow(edit world, [:set_rainfall(670), :set_slope(0)], 730)
  chart = follow(edit world, [:set_rainfall(380), :set_slope(0)], 730)
  expect finding(chart.widest_gap) == opening_question
  expect spans(chart.decline, 380, 670) and chart.recovery == []
}

test "a rise with no decline before it moves only the dot" {
  set_time_limit(8m)
  var world = World()
  chart = follow(edit world, [:set_rainfall(800)], 365)
  expect chart.decline == [] and chart.recovery == []
  expect rain_and_percent(chart.now) == (800, 54)
}

test "what a change of slope does to the grass isn't drawn as a decline" {
  set_time_limit(8m)
  var world = World()
  for rainfall in [630, 640, 630] { _ = follow(edit world, [:set_rainfall(rainfall)], 60) }
  chart = follow(edit world, [:set_slope(0)], 730)
  expect spans(chart.decline, 630, 640) and chart.decline.all(mark => 400 <= mark.cover <= 410)
  expect chart.recovery == [] and finding(chart.widest_gap) == opening_question
  expect rain_and_percent(chart.now) == (630, 51)
}

test "a trace made by hand keeps its lines and its sentence when the slope changes" {
  set_time_limit(8m)
  var world = World()
  _ = follow(edit world, [:set_rainfall(300)], 1000)
  sloping = follow(edit world, [:set_rainfall(640)], 1000)
  expect spans(sloping.decline, 300, 640) and spans(sloping.recovery, 300, 640)
  expect finding(sloping.widest_gap)
    == "At 530 mm, grass covered 40% in decline, but only 12% in recovery."

  level = follow(edit world, [:set_slope(0)], 730)
  expect rain_and_percent(level.recovery[34]) == (640, 33)
    and rain_and_percent(level.now) == (640, 52)
  expect level == Chart { ..sloping, now: level.now }
}

// After this many days, a drought from the opening is about halfway through its settling.
const days_to_mid_settling = 4300

test "a drought's trace outlasts its settling, until the next drought" {
  set_time_limit(8m)
  var world = World()
  settling = follow(edit world, [:start_drought], days_to_mid_settling)
  settled = follow(edit world, [], 5900 - days_to_mid_settling)
  expect finding(settled.widest_gap)
    == "At 510 mm, grass covered 32% in decline, but only 13% in recovery."
  expect spans(settled.decline, 100, 640) and spans(settled.recovery, 100, 900)
  expect rain_and_percent(settled.now) == (640, 40)
  expect settled == Chart { ..settling, now: settled.now }

  next = follow(edit world, [:start_drought], 30)
  expect spans(next.decline, 630, 640) and next.recovery == []
  expect finding(next.widest_gap) == opening_question
}

test "more rain doesn't reopen the trace of a drought that was stopped while settling" {
  set_time_limit(8m)
  var world = World()
  settling = follow(edit world, [:start_drought], days_to_mid_settling)
  expect world.readings().drought == :settling

  wet = follow(edit world, [:stop_drought, :set_rainfall(1000)], 365)
  expect finding(wet.widest_gap)
    == "At 510 mm, grass covered 32% in decline, but only 13% in recovery."
  expect wet == Chart { ..settling, now: wet.now }
  expect rain_and_percent(wet.now) == (1000, 76)
}

test "a drought carries on a decline that was begun by hand" {
  set_time_limit(8m)
  var world = World()
  _ = follow(edit world, [:set_rainfall(400)], 365)
  chart = follow(edit world, [:start_drought], 5000)
  expect finding(chart.widest_gap)
    == "At 460 mm, grass covered 37% in decline, but only 8% in recovery."
  expect spans(chart.decline, 100, 640)
}

// The drought's button, without its "Stop".
fn phase_of(world: World) -> Text? { "{describe(try world.readings().drought)}" }

test "a drought that's ordered as the rain falls waits for it to get there" {
  set_time_limit(8m)
  var world = World()
  expect follow(edit world, [:set_rainfall(100), :start_drought], 200).now.rainfall == 240
  expect phase_of(world) == "The rain is on its way" and world.readings().aim.rainfall == 100
  expect follow(edit world, [], 69).now.rainfall == 102
  expect follow(edit world, [], 1).now.rainfall == 100

  chart = follow(edit world, [], 6000 - 270)
  expect spans(chart.decline, 100, 640) and chart.decline.size == 55
  expect spans(chart.recovery, 100, 900) and chart.recovery.size == 81
  expect finding(chart.widest_gap)
    == "At 460 mm, grass covered 37% in decline, but only 8% in recovery."
  expect chart.now.rainfall == 100
}

test "a drought that's ordered as the rain rises waits for it to get there" {
  set_time_limit(8m)
  var world = World()
  expect follow(edit world, [:set_rainfall(1000), :start_drought], 179).now.rainfall == 998
  expect follow(edit world, [], 1).now.rainfall == 1000
  expect follow(edit world, [], 30).now.rainfall == 990
  expect phase_of(world) == "The rain is failing"

  chart = follow(edit world, [], 6000 - 210)
  expect spans(chart.decline, 100, 1000) and spans(chart.recovery, 100, 1000)
  expect finding(chart.widest_gap)
    == "At 740 mm, grass covered 56% in decline, but only 33% in recovery."
}

test "a drought that's stopped while it waits leaves the slider and the trace alone" {
  set_time_limit(8m)
  var world = World()
  expect follow(edit world, [:set_rainfall(1000), :start_drought], 30).now.rainfall == 700
  world.obey(:stop_drought)
  expect phase_of(world) is none

  chart = follow(edit world, [], 365)
  expect chart.now.rainfall == 1000 and chart.decline == [] and chart.recovery == []
}
