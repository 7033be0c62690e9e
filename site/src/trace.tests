import ./plain { Conditions }

fn steady(rainfall: Rainfall, slope: Slope = 50) -> Climate {
  Climate(Conditions { rainfall, slope })
}

fn trace_of(marks: [(Rainfall, Size)]) -> Trace {
  var trace = Trace(), climate = steady(500)
  for day, (rainfall, cover) in marks {
    trace.record(day + 1, climate, steady(rainfall), cover)
    climate = steady(rainfall)
  }

  trace
}

fn Trace.pairs(self, trend: Trend) -> List<(Int, Int)> {
  @line(trend).map(mark => (Int(mark.rainfall), Int(mark.cover)))
}

test "nothing is traced until the rain changes" {
  trace = trace_of([(500, 410)])
  expect trace.pairs(:decline) == [] and trace.pairs(:recovery) == []
  expect trace.widest_gap() is none
}

test "falling rain and rising rain make separate lines" {
  trace = trace_of([(490, 390), (480, 300), (470, 20), (480, 30), (490, 200)])
  expect trace.pairs(:decline) == [(470, 20), (480, 300), (490, 390)]
  expect trace.pairs(:recovery) == [(480, 30), (490, 200)]
  expect trace.widest_gap() == Gap { rainfall: 480, in_decline: 300, in_recovery: 30 }
}

test "a fall after a recovery empties both lines" {
  trace = trace_of([(490, 390), (480, 300), (490, 200), (500, 250), (490, 240)])
  expect trace.pairs(:decline) == [(490, 240)] and trace.pairs(:recovery) == []
}

test "a decline that pauses is still one decline" {
  expect trace_of([(490, 390), (490, 350), (480, 300)]).pairs(:decline) == [(480, 300), (490, 350)]
}

test "a fall that's under way when the slope changes begins a new trace that day" {
  var trace = trace_of([(490, 390), (480, 300)])
  trace.record(3, steady(480), steady(470, slope: 0), 250)
  expect trace.pairs(:decline) == [(470, 250)]
}

test "going back to the slope doesn't reopen its trace" {
  var trace = trace_of([(490, 390)])
  trace.record(2, steady(490), steady(490, slope: 0), 380)
  trace.record(3, steady(490, slope: 0), steady(500), 370)
  expect trace.pairs(:decline) == [(490, 390)] and trace.pairs(:recovery) == []
}

test "the last mark follows the grass while the rain holds steady" {
  expect trace_of([(490, 390), (490, 350)]).pairs(:decline) == [(490, 350)]
}

test "a recovery that does better than the decline leaves no gap" {
  expect trace_of([(490, 100), (480, 90), (490, 150)]).widest_gap() is none
}

test "the trace reaches both ends of the rainfall" {
  trace = trace_of([(0, 0), (1000, 1000)])
  expect trace.pairs(:decline) == [(0, 0)] and trace.pairs(:recovery) == [(1000, 1000)]
}

type Nudge = Int where -12 <= it <= 12

// `finish_phase` stops on the very day that a drought moves on, where an order is likeliest to slip
// past the trace.
type Step =
  | set_rainfall(Rainfall)
  | nudge_rainfall(Nudge)
  | set_slope(is_level: Bool)
  | start_drought
  | stop_drought
  | wait(days: u8)
  | finish_phase

type Steps = List<Step> where it.size <= 24

data Day { rainfall: Int, change: Int, has_new_slope: Bool, settles: Bool, starts_settling: Bool }

// Each day's cover is its number, so a mark shows the day that it was measured.
data History { climate: Climate = steady(640), trace: Trace = Trace(), days: List<Day> = [] }

fn History.pass_day(edit self) {
  dawn = @climate
  @climate.pass_day()
  @trace.record(@days.size + 1, dawn, @climate, @days.size)
  @days.push(Day {
    rainfall: @climate.now.rainfall,
    change: @climate.now.rainfall - dawn.now.rainfall,
    has_new_slope: @climate.now.slope != dawn.now.slope,
    settles: dawn.phase() == :settling,
    starts_settling: dawn.phase() != :settling and @climate.phase() == :settling,
  })
}

fn History.follow(edit self, step: Step) {
  match step {
    :set_rainfall(rainfall) => @climate.set_rainfall(rainfall)
    :nudge_rainfall(nudge) => @climate.set_rainfall((@climate.now.rainfall + nudge).clamp(0, 1000))
    :set_slope(is_level) => @climate.set_slope(if is_level { 0 } else { 50 })
    :start_drought => @climate.start_drought()
    :stop_drought => @climate.stop_drought()
    :wait(days) => for _ in 0..days { @pass_day() }
    :finish_phase => {
      phase = @climate.phase() else return
      while @climate.phase() == phase { @pass_day() }
    }
  }
}

// A slow model of the two lines, which searches the whole history for the last trace.
fn lines_by_search(days: [Day]) -> (List<(Int, Int)>, List<(Int, Int)>) {
  var begin = 0, turn = 0, end = 0
  loop {
    next = first_day(end, days.size, k => days[k].change < 0 and not days[k].settles)
    if next == days.size {
      return (marks_of(days, begin, turn), marks_of(days, turn, end))
    }

    begin = next
    cut_off =
      first_day(begin + 1, days.size, k => days[k].has_new_slope or days[k - 1].starts_settling)
    turn = first_day(begin, cut_off, k => days[k].change > 0)
    end = first_day(turn, cut_off, k => days[k].change < 0)
  }
}

// This is `until` if there's no such day before that.
fn first_day(from: Int, until: Int, is_wanted: fn(Int) -> Bool) -> Int {
  for k in from..until {
    if is_wanted(k) { return k }
  }

  until
}

// For each 10 mm, the last of these days whose rain rounds to it.
fn marks_of(days: [Day], from: Int, until: Int) -> List<(Int, Int)> {
  var last_days = Map<Int, Int>()
  for k in from..until { last_days[(days[k].rainfall + 5) / 10 * 10] = k }
  last_days.map((rainfall, k) => (rainfall, k)).sorted()
}

fn expect_agreement(steps: [Step]) {
  var history = History {}
  for step in steps {
    history.follow(step)
    expect (history.trace.pairs(:decline), history.trace.pairs(:recovery))
      == lines_by_search(history.days)
  }
}

test "the lines are the last fall and the rise after it, whatever the student does" (steps: Steps) {
  expect_agreement(steps)
}

test "any two orders may come on the day that a drought moves on, or soon after" {
  orders: List<Step> = [
    :wait(4),
    :nudge_rainfall(-1),
    :nudge_rainfall(12),
    :set_slope(true),
    :set_slope(false),
    :start_drought,
    :stop_drought,
  ]

  drought = [Step.set_rainfall(each(50, 640, 1000)), :start_drought]
    + List.filled(each(0..=4), Step.finish_phase)
  for first in orders {
    for second in orders {
      expect_agreement(drought + [first, second, :wait(1), :wait(30)])
    }
  }
}
