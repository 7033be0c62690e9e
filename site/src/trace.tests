import ./plain { Conditions }

fn steady(rainfall: Rainfall, slope: Slope = 50) -> Climate {
  Climate(Conditions { rainfall, slope })
}

fn trace_of(marks: [(Rainfall, Size)]) -> Trace {
  var trace = Trace(), climate = steady(500)
  for (rainfall, cover) in marks {
    trace.record(climate, steady(rainfall), cover)
    climate = steady(rainfall)
  }

  trace
}

fn Trace.pairs(self, trend: Trend) -> List<(Int, Int)> {
  @line(trend).map(mark => (Int(mark.rainfall), Int(mark.cover)))
}

test "nothing is traced until the rain changes" {
  trace = trace_of([(500, 410)])
  expect trace.pairs(:decline) == [] and trace.pairs(:recovery) == []
  expect trace.widest_gap() is none
}

test "falling rain and rising rain make separate lines" {
  trace = trace_of([(490, 390), (480, 300), (470, 20), (480, 30), (490, 200)])
  expect trace.pairs(:decline) == [(470, 20), (480, 300), (490, 390)]
  expect trace.pairs(:recovery) == [(480, 30), (490, 200)]
  expect trace.widest_gap() == Gap { rainfall: 480, in_decline: 300, in_recovery: 30 }
}

test "a fall after a recovery empties both lines" {
  trace = trace_of([(490, 390), (480, 300), (490, 200), (500, 250), (490, 240)])
  expect trace.pairs(:decline) == [(490, 240)] and trace.pairs(:recovery) == []
}

test "a decline that pauses is still one decline" {
  expect trace_of([(490, 390), (490, 350), (480, 300)]).pairs(:decline) == [(480, 300), (490, 350)]
}

test "a fall that's under way when the slope changes begins a new trace that day" {
  var trace = trace_of([(490, 390), (480, 300)])
  trace.record(steady(480), steady(470, slope: 0), 250)
  expect trace.pairs(:decline) == [(470, 250)]
}

test "going back to the slope doesn't reopen its trace" {
  var trace = trace_of([(490, 390)])
  trace.record(steady(490), steady(490, slope: 0), 380)
  trace.record(steady(490, slope: 0), steady(500), 370)
  expect trace.pairs(:decline) == [(490, 390)] and trace.pairs(:recovery) == []
}

test "the last mark follows the grass while the rain holds steady" {
  expect trace_of([(490, 390), (490, 350)]).pairs(:decline) == [(490, 350)]
}

test "a recovery that does better than the decline leaves no gap" {
  expect trace_of([(490, 100), (480, 90), (490, 150)]).widest_gap() is none
}

test "the trace reaches both ends of the rainfall" {
  trace = trace_of([(0, 0), (1000, 1000)])
  expect trace.pairs(:decline) == [(0, 0)] and trace.pairs(:recovery) == [(1000, 1000)]
}
