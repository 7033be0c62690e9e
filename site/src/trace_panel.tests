import shading { vec2 }
import test_tabs { css, wait }
import ./helpers { drawn, open_page, pass_days, use_tool, wait_for_frame }
import ./world { Order, World }

const opening_question =
  "Lower the rain and then raise it. Does the grass come back the way that it went?"

// Gives the orders, waits, and returns the chart as it then is.
fn follow(edit world: World, orders: [Order], days: Size) -> Chart {
  for order in orders { world.obey(order) }
  for _ in 0..days { world.pass_day() }
  world.readings().chart
}

// Whether a line has a mark for each 10 mm in this range, and no others.
fn spans(line: [Mark], least: Int, most: Int) -> Bool {
  line.map(mark => Int(mark.rainfall))
    == List.filled_by((most - least) / 10 + 1, k => least + 10 * k)
}

// A mark's millimeters, and its cover as the page rounds it.
fn figures(mark: Mark) -> (Int, Int) { (mark.rainfall, percent(mark.cover)) }

test "a drought lowers the rain and draws the decline, and more rain draws the recovery"
    with test_tabs {
  set_time_limit(8m)
  tab = open_page()
  expect tab.texts(css(".trace h2 span")) == ["41%"]

  tab.click("Run a drought")
  pass_days(tab, 150)
  tab.click("The rain is failing · Stop")
  wait(50ms)
  expect tab.is_visible("Run a drought") and tab.value("Rainfall") == "590"

  // There's a mark for each 10 mm from 590 to 640.
  expect drawn(tab, "decline").size == 6
  expect drawn(tab, "recovery") == []

  tab.type("Rainfall", "620")
  pass_days(tab, 30)
  expect drawn(tab, "recovery").size == 4
}

test "the finding compares the two lines where they're furthest apart" {
  expect finding(Gap { rainfall: 490, in_decline: 316, in_recovery: 24 })
    == "At 490 mm, grass covered 32% in decline, but only 2% in recovery."
}

test "a rise that came before the decline is no recovery from it" {
  set_time_limit(8m)
  var world = World()
  _ = follow(edit world, [:set_rainfall(670), :set_slope(0)], 730)
  chart = follow(edit world, [:set_rainfall(380), :set_slope(0)], 730)
  expect finding(chart.widest_gap) == opening_question
  expect spans(chart.decline, 380, 670) and chart.recovery == []
}

test "a rise with no decline before it moves only the dot" {
  set_time_limit(8m)
  var world = World()
  chart = follow(edit world, [:set_rainfall(800)], 365)
  expect chart.decline == [] and chart.recovery == []
  expect figures(chart.now) == (800, 54)
}

test "what a change of slope does to the grass isn't drawn as a decline" {
  set_time_limit(8m)
  var world = World()
  for rainfall in [630, 640, 630] { _ = follow(edit world, [:set_rainfall(rainfall)], 60) }
  chart = follow(edit world, [:set_slope(0)], 730)
  expect spans(chart.decline, 630, 640) and chart.decline.all(mark => 400 <= mark.cover <= 410)
  expect chart.recovery == [] and finding(chart.widest_gap) == opening_question
  expect figures(chart.now) == (630, 51)
}

test "a trace made by hand keeps its lines and its sentence when the slope changes" {
  set_time_limit(8m)
  var world = World()
  _ = follow(edit world, [:set_rainfall(300)], 1000)
  sloping = follow(edit world, [:set_rainfall(640)], 1000)
  expect spans(sloping.decline, 300, 640) and spans(sloping.recovery, 300, 640)
  expect finding(sloping.widest_gap)
    == "At 530 mm, grass covered 40% in decline, but only 12% in recovery."

  level = follow(edit world, [:set_slope(0)], 730)
  expect figures(level.recovery[34]) == (640, 33) and figures(level.now) == (640, 52)
  expect level == Chart { ..sloping, now: level.now }
}

// After this many days, a drought from the opening is about halfway through its settling.
const days_to_mid_settling = 4300

test "a drought's trace outlasts its settling, until the next drought" {
  set_time_limit(8m)
  var world = World()
  settling = follow(edit world, [:start_drought], days_to_mid_settling)
  settled = follow(edit world, [], 5900 - days_to_mid_settling)
  expect finding(settled.widest_gap)
    == "At 510 mm, grass covered 32% in decline, but only 13% in recovery."
  expect spans(settled.decline, 100, 640) and spans(settled.recovery, 100, 900)
  expect figures(settled.now) == (640, 40)
  expect settled == Chart { ..settling, now: settled.now }

  next = follow(edit world, [:start_drought], 30)
  expect spans(next.decline, 630, 640) and next.recovery == []
  expect finding(next.widest_gap) == opening_question
}

test "more rain doesn't reopen the trace of a drought that was stopped while settling" {
  set_time_limit(8m)
  var world = World()
  settling = follow(edit world, [:start_drought], days_to_mid_settling)
  expect world.readings().drought == :settling

  wet = follow(edit world, [:stop_drought, :set_rainfall(1000)], 365)
  expect finding(wet.widest_gap)
    == "At 510 mm, grass covered 32% in decline, but only 13% in recovery."
  expect wet == Chart { ..settling, now: wet.now }
  expect figures(wet.now) == (1000, 76)
}

test "a drought carries on a decline that was begun by hand" {
  set_time_limit(8m)
  var world = World()
  _ = follow(edit world, [:set_rainfall(400)], 365)
  chart = follow(edit world, [:start_drought], 5000)
  expect finding(chart.widest_gap)
    == "At 460 mm, grass covered 37% in decline, but only 8% in recovery."
  expect spans(chart.decline, 100, 640)
}

test "grass that's dug up during a pause leaves the dot and the figure at once" with test_tabs {
  set_time_limit(8m)
  tab = open_page()
  tab.click("Pause")
  expect tab.texts(css(".trace h2 span")) == ["41%"]

  for row in 0..3 {
    for column in 0..8 {
      use_tool(tab, "Dig", vec2(F32(20 + 15 * column), F32(35 + 15 * row)))
    }
  }

  wait(200ms)
  expect tab.texts(css(".trace h2 span")) == ["40%"]
  height = tab.attribute(css(".trace circle"), "cy")?.to_float() else panic("there's a dot")
  expect y_of(405) < height <= y_of(395)
}

test "the page keeps the lines when the slope changes, and empties them at the next fall"
    with test_tabs {
  set_time_limit(8m)
  tab = open_page()
  for rainfall in ["600", "620"] {
    tab.type("Rainfall", rainfall)
    pass_days(tab, 30)
  }

  tab.type("Slope", "0")
  wait(50ms)
  (decline, recovery) = (drawn(tab, "decline"), drawn(tab, "recovery"))
  expect decline.size == 5 and recovery.size == 3

  tab.type("Rainfall", "660")
  pass_days(tab, 30)
  expect drawn(tab, "decline") == decline and drawn(tab, "recovery") == recovery
  expect tab.attribute(css(".trace circle"), "cx")?.to_float() == x_of(660)

  tab.type("Rainfall", "650")
  pass_days(tab, 30)
  expect drawn(tab, "decline").size == 2 and drawn(tab, "recovery") == []
  expect tab.texts(css(".finding")) == [opening_question]
}

// The drought's button, without its "Stop".
fn stage_of(world: World) -> Text? { "{describe(try world.readings().drought)}" }

test "a drought that's ordered as the rain falls waits for it to get there" {
  set_time_limit(8m)
  var world = World()
  expect follow(edit world, [:set_rainfall(100), :start_drought], 200).now.rainfall == 240
  expect stage_of(world) == "The rain is on its way" and world.readings().aim.rainfall == 100
  expect follow(edit world, [], 69).now.rainfall == 102
  expect follow(edit world, [], 1).now.rainfall == 100

  chart = follow(edit world, [], 6000 - 270)
  expect spans(chart.decline, 100, 640) and chart.decline.size == 55
  expect spans(chart.recovery, 100, 900) and chart.recovery.size == 81
  expect finding(chart.widest_gap)
    == "At 460 mm, grass covered 37% in decline, but only 8% in recovery."
  expect chart.now.rainfall == 100
}

test "a drought that's ordered as the rain rises waits for it to get there" {
  set_time_limit(8m)
  var world = World()
  expect follow(edit world, [:set_rainfall(1000), :start_drought], 179).now.rainfall == 998
  expect follow(edit world, [], 1).now.rainfall == 1000
  expect follow(edit world, [], 30).now.rainfall == 990
  expect stage_of(world) == "The rain is failing"

  chart = follow(edit world, [], 6000 - 210)
  expect spans(chart.decline, 100, 1000) and spans(chart.recovery, 100, 1000)
  expect finding(chart.widest_gap)
    == "At 740 mm, grass covered 56% in decline, but only 33% in recovery."
}

test "a drought that's stopped while it waits leaves the slider and the trace alone" {
  set_time_limit(8m)
  var world = World()
  expect follow(edit world, [:set_rainfall(1000), :start_drought], 30).now.rainfall == 700
  world.obey(:stop_drought)
  expect stage_of(world) is none

  chart = follow(edit world, [], 365)
  expect chart.now.rainfall == 1000 and chart.decline == [] and chart.recovery == []
}

test "the button says that the rain is on its way, and stops a drought that's waiting"
    with test_tabs {
  set_time_limit(8m)
  tab = open_page()
  tab.type("Rainfall", "1000")
  tab.click("Run a drought")
  pass_days(tab, 30)
  expect tab.texts(css(".trace button")) == ["The rain is on its way · Stop"]

  tab.click("The rain is on its way · Stop")
  wait(50ms)
  expect tab.texts(css(".trace button")) == ["Run a drought"] and tab.value("Rainfall") == "1000"
}

test "a key starts and stops a drought, and its button keeps the focus" with test_tabs {
  set_time_limit(8m)
  tab = open_page(is_paused: true)
  tab.focus("Bands")
  tab.press("tab")
  for key in ["enter", "space"] {
    for label in ["The rain is failing · Stop", "Run a drought"] {
      tab.press(key)
      wait_for_frame()
      expect tab.is_focused(label)
    }
  }
}

test "a drought that ends by itself leaves the focus where it is" with test_tabs {
  set_time_limit(15m)
  tab = open_page(is_paused: true)
  has_tabbed_on = each(false, true)
  tab.press_in("Run a drought", "enter")
  if has_tabbed_on { tab.press("tab") }
  tab.press("f")
  tab.set_frame_rate(40)
  wait(50ms)
  expect not tab.is_visible("Run a drought")

  // The whole of it takes 4,800 days, at six a frame.
  wait(25ms * 810)
  expect tab.is_visible("Run a drought")
  expect tab.is_focused(if has_tabbed_on { "Start an experiment" } else { "Run a drought" })
}
