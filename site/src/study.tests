import shading { vec2 }
import ./helpers { twenty_places }

fn Study.pass_days(edit self, days: Size) {
  for _ in 0..days { @pass_day() }
}

fn Study.dig_twenty(edit self) {
  for place in twenty_places() { @obey(:dig(place)) }
}

fn Study.running(self) -> read Experiment { @experiment else panic("an experiment is running") }

fn Study.compared(self) -> Comparison { @comparison() else panic("an experiment is running") }

// The day, my cover and the control's, and the plots gained and lost.
fn Study.summary(self) -> List<Int> {
  now = @compared()
  [now.days, now.my_cover, now.control_cover, now.tally.gained, now.tally.lost]
}

// The lines of the download, below its heading.
fn Study.lines(self) -> List<Text> {
  record.to_csv(@compared().rows).lines()[1..].map(line => "{line}")
}

fn started() -> Study {
  var study = Study()
  study.start_experiment()
  study
}

// All that a world lets anyone see.
fn is_same(one: World, other: World) -> Bool {
  one.sight() == other.sight()
    and one.readings() == other.readings()
    and one.plain.sward == other.plain.sward
    and one.plain.water.soil == other.plain.water.soil
    and one.plain.water.surface == other.plain.water.surface
}

test "one hollow loses plots at once, and has gained some in a year" {
  set_time_limit(8m)
  var study = started()
  study.obey(:dig(vec2(84, 28)))
  expect study.summary() == [0, 406, 407, 0, 24]
  study.pass_days(365)
  expect study.summary() == [365, 404, 406, 22, 57]

  lines = study.lines()
  expect lines.size == 13 and lines[12] == "360,640,1.5,7617,7657,19,59"
  expect lines[..2] == ["0,640,1.5,7673,7673,0,0", "30,640,1.5,7655,7655,7,7"]
}

test "twenty hollows double the cover at 200 mm, and on the same ground lower it at 300 mm" {
  set_time_limit(15m)
  var study = started()
  study.obey(:set_rainfall(200))
  study.dig_twenty()
  study.pass_days(1095)
  expect study.summary() == [1095, 50, 24, 871, 384]
  expect study.readings().ledger
    == Ledger { rained: 1484, used: 676, evaporated: 636, gone_downhill: 138, soil: 6, surface: 28 }
  expect study.compared().control_ledger
    == Ledger { rained: 1484, used: 586, evaporated: 700, gone_downhill: 153, soil: 7, surface: 38 }

  study.end_experiment(:go_back)
  expect study.comparison() is none and is_same(study.mine, World())

  study.start_experiment()
  study.obey(:set_rainfall(300))
  study.dig_twenty()
  study.pass_days(1095)
  expect study.summary() == [1095, 88, 99, 1194, 1410]
}

test "what was done before the start is done to the control too" {
  set_time_limit(8m)
  var study = Study()
  study.obey(:graze(vec2(40, 70)))
  study.obey(:dig(vec2(84, 28)))
  study.start_experiment()
  for _ in 0..365 {
    study.pass_day()
    expect study.summary()[3..] == [0, 0]
  }

  expect study.summary() == [365, 403, 403, 0, 0]
  expect study.mine.hollows().size == 1 and study.running().control.hollows().size == 1
}

test "goats that are called just after the start graze only my plain" {
  set_time_limit(8m)
  var study = Study()
  study.obey(:dig(vec2(84, 28)))
  study.start_experiment()
  study.obey(:graze(vec2(40, 70)))
  study.pass_days(365)
  expect study.summary() == [365, 403, 404, 53, 76]
}

// The rain, and the covers in percent, that the trace's sentence gives.
fn Study.finding(self) -> List<Int> {
  gap = @readings().chart.widest_gap else panic("the two lines should differ")
  [gap.rainfall, (gap.in_decline + 5) / 10, (gap.in_recovery + 5) / 10]
}

test "the record of a whole drought is thinned on day 6,000" {
  set_time_limit(15m)
  var study = started()
  study.dig_twenty()
  study.obey(:start_drought)
  study.pass_days(5999)
  expect study.lines().size == 200 and study.lines()[199] == "5970,640,1.5,7341,7500,3647,3806"

  study.pass_day()
  lines = study.lines()
  expect lines.size == 101 and lines[1] == "60,620,1.5,7686,7626,537,477"
  expect lines[100] == "6000,640,1.5,7346,7483,3664,3801"
  expect study.finding() == [460, 24, 12]
}

test "going back puts a drought where it was, and it then runs its course" {
  set_time_limit(15m)
  var study = Study()
  study.obey(:start_drought)
  study.pass_days(600)
  study.start_experiment()
  for order in [Order.set_rainfall(1000), :set_slope(0), :dig(vec2(84, 28))] { study.obey(order) }
  study.pass_days(400)
  expect study.lines()[..2] == ["0,440,1.5,5022,5022,0,0", "30,500,0.0,4775,4765,13,3"]

  study.end_experiment(:go_back)
  back = study.readings()
  expect back.year == 2 and back.aim.rainfall == 440 and back.aim.slope == 75
  expect (back.chart.now.cover + 5) / 10 == 27 and study.mine.hollows().is_empty()
  expect back.ledger.rained == 1640 and back.chart.decline.size == 21 and back.drought == :drying

  study.pass_days(5300)
  expect study.finding() == [510, 32, 13]
}

test "after going back, the same steps give the same results, even those that are left to chance" {
  set_time_limit(8m)
  var study = Study(), outcomes = List<World>()
  for _ in 0..2 {
    study.start_experiment()
    study.obey(:sow(vec2(110, 3)))
    study.obey(:start_drought)

    // By then the goats have chosen where to amble next.
    study.pass_days(200)
    outcomes.push(study.mine)
    study.end_experiment(:go_back)
  }

  expect is_same(outcomes[0], outcomes[1]) and not is_same(outcomes[0], study.mine)
}

// Whether the total and the five figures, in the page's order, are each the whole number just below
// or just above its amount, and add up.
fn is_near(shown: Ledger, amounts: [F64]) -> Bool {
  figures: List<Int> = [
    shown.rained,
    shown.used,
    shown.evaporated,
    shown.gone_downhill,
    shown.soil,
    shown.surface,
  ]
  for k, figure in figures {
    if (F64(figure) - amounts[k]).abs() >= 1.0 { return false }
  }

  figures[0] == figures[1..].sum()
}

fn Study.has_counted(self, days: Size, amounts: [F64]) -> Bool {
  @readings().days_counted == days and is_near(@readings().ledger, amounts)
}

test "each count starts from 0, and stopping brings back all the rain so far" {
  set_time_limit(8m)
  var study = Study()
  study.obey(:start_count)
  expect study.has_counted(0, [0.0; 6])
  study.obey(:set_rainfall(1000))
  study.pass_days(100)
  expect study.has_counted(100, [202.96, 120.98, 64.30, 10.79, 1.34, 5.55])

  study.obey(:start_count)
  study.pass_days(60)
  expect study.has_counted(60, [148.08, 97.46, 41.88, 7.25, 0.72, 0.76])

  study.obey(:stop_count)
  expect study.readings().days_counted is none
  expect study.readings().ledger
    == Ledger { rained: 1104, used: 607, evaporated: 383, gone_downhill: 49, soil: 14, surface: 51 }
}

test "a count shows one year of a recovery, and leaves the drought and the trace alone" {
  set_time_limit(15m)
  var study = Study()
  study.obey(:start_drought)
  study.pass_days(2000)
  var uncounted = Study { mine: study.mine }
  study.obey(:start_count)
  study.pass_days(365)
  expect study.has_counted(365, [287.15, 16.68, 176.87, 67.22, 4.01, 22.38])

  uncounted.pass_days(365)
  expect study.readings().chart == uncounted.readings().chart
  study.obey(:stop_count)
  expect is_same(study.mine, uncounted.mine) and study.readings().drought is not none
}

test "a count that began in an experiment is kept with my plain, and undone by going back" {
  set_time_limit(15m)
  for ending in Ending.all {
    var study = started()
    study.obey(:set_rainfall(1000))
    study.dig_twenty()
    study.pass_days(60)
    study.obey(:start_count)
    study.pass_days(100)
    mine = [235.84, 154.56, 64.48, 11.95, 0.65, 4.20]
    expect study.has_counted(100, mine) and study.compared().days == 160
    expect is_near(study.compared().control_ledger, [235.84, 151.31, 68.57, 11.85, 1.37, 2.75])

    study.end_experiment(ending)
    expect match ending {
      :keep_mine => study.has_counted(100, mine)
      :go_back => study.readings().days_counted is none and study.readings().ledger.rained == 753
    }
  }
}

test "a count that began before an experiment is the control's too, and going back restores it" {
  set_time_limit(15m)
  var study = Study()
  study.obey(:start_count)
  study.obey(:set_rainfall(1000))
  study.pass_days(60)
  study.start_experiment()
  at_start = [115.20, 67.14, 37.61, 6.20, 0.69, 3.57]
  expect study.has_counted(60, at_start)
  expect study.compared().control_ledger == study.readings().ledger

  study.dig_twenty()
  study.pass_days(100)
  expect study.has_counted(160, [351.04, 223.09, 105.68, 18.00, 1.13, 3.14])
  expect is_near(study.compared().control_ledger, [351.04, 218.44, 106.18, 18.04, 2.06, 6.32])

  lines = study.lines()
  study.obey(:stop_count)
  expect study.compared().control_ledger.rained == 1104 and study.lines() == lines
  study.end_experiment(:go_back)
  expect study.has_counted(60, at_start)
}

type Step =
  | start
  | keep
  | go_back
  | day
  | rain
  | slope
  | drought
  | stop
  | count
  | stop_count
  | graze
  | sow
  | dig

type Steps = List<Step> where it.size <= 14

// The model has no control. It keeps the steps since the start, and takes them again from there.
fn replay(from: World, steps: [Step]) -> World {
  var later = copy from
  for step in steps {
    if step.order() is some(order) { later.obey(order) } else { later.pass_day() }
  }

  later
}

table Step.order(self) -> Order? {
  :rain       => :set_rainfall(200)
  :slope      => :set_slope(0)
  :drought    => :start_drought
  :stop       => :stop_drought
  :count      => :start_count
  :stop_count => :stop_count
  :graze      => :graze(vec2(80, 53))
  :sow        => :sow(vec2(110, 3))
  :dig        => :dig(vec2(84, 28))
  else        => none
}

test "the control is my plain without the tools, and mine goes as it would alone" (steps: Steps) {
  set_time_limit(15m)
  var study = Study { mine: world.bare_world() }, alone = world.bare_world()
  var start: World? = none, since_start = List<Step>()
  for step in [Step.start] + steps + [Step.day] {
    match step {
      :start => {
        study.start_experiment()
        if start is none { (start, since_start) = (alone, []) }
      }
      :keep | :go_back => {
        study.end_experiment(if step == :keep { :keep_mine } else { :go_back })
        if start.take() is some(then) and step == :go_back { alone = then }
      }
      else => {
        if step.order() is some(order) { study.obey(order) } else { study.pass_day() }
        alone = replay(alone, [step])
        since_start.push(step)
      }
    }

    expect (study.comparison() is none) == (start is none)
  }

  expect is_same(study.mine, alone)
  if start is some(then) {
    untouched = since_start.filter(step => step is not :graze | :sow | :dig)
    expect is_same(study.running().control, replay(then, untouched))
    expect study.compared().days == since_start.count(step => step == :day)
  }
}
