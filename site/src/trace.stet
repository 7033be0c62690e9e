// The student's trace of cover against rainfall. It has one line for a fall of the rain, and
// another for the rise that follows it, on one slope.
import ./climate { Climate }
import ./plain { Conditions }
import ./runoff { Rainfall, Slope }

// The trace has a mark for each multiple of this many millimeters a year.
const spacing = 10
const slots = 1000 / spacing + 1

const least_gap = 20

type Trend = decline | recovery

// `cover` is in tenths of a percent.
pub data Mark { rainfall: Rainfall, cover: Size }

// The plain's day when a cover was measured, and on what slope. Only the claims read this.
spec data Occasion { day: Int = 0, slope: Int = 0 }

data Measurement { cover: Size, taken: ProofOnly<Occasion> }

pub type Trace {
  // The slope that this trace began on.
  slope: Slope? = none,
  // The line that's being drawn. There's none before a trace begins, or after it ends.
  trend: Trend? = none,
  decline: List<Measurement?> = List.filled(slots, none),
  recovery: List<Measurement?> = List.filled(slots, none),
  latest: ProofOnly<Occasion> = proof_only(Occasion {}),
}
  // Every mark of recovery was measured after every mark of decline.
  claim every earlier in @decline {
    every later in @recovery {
      if earlier is some(fall) and later is some(rise) { fall.taken.day < rise.taken.day }
    }
  }
  // They were all measured on the same slope.
  claim are_all_on(@slope, @decline) and are_all_on(@slope, @recovery)
  // The next two show that a new mark keeps the lines in order.
  claim every recorded in @decline {
    if recorded is some(fall) { fall.taken.day <= @latest.day }
  }
  claim if @trend == :decline { @recovery.all(recorded => recorded is none) }
  claim @decline.size == @recovery.size == slots

spec fn are_all_on(slope: Slope?, line: [Measurement?]) -> Bool {
  every recorded in line {
    if recorded is some(measurement) { slope == some(measurement.taken.slope) }
  }
}

pub spec fn Trace.is_being_drawn(self) -> Bool { @trend is not none }

// Whether no line is being drawn, and both are as they were earlier. The sentence comes from them.
pub spec fn Trace.is_at_rest_since(self, earlier: Trace) -> Bool {
  not @is_being_drawn() and @decline == earlier.decline and @recovery == earlier.recovery
}

pub spec fn Trace.is_blank(self) -> Bool {
  not @is_being_drawn() and (@decline + @recovery).all(recorded => recorded is none)
}

pub spec fn Trace.latest_day(self) -> Int { @latest.day }

// What was true of the plain at the end of a day.
pub spec data Facts { day: Int, conditions: Conditions, cover: Int }

// Whether each mark either is where it was earlier, or shows these facts.
pub spec fn Trace.has_gained_only(self, today: Facts, earlier: Trace) -> Bool {
  is_old_or_shows(today, @decline, earlier.decline)
    and is_old_or_shows(today, @recovery, earlier.recovery)
}

spec fn is_old_or_shows(today: Facts, line: [Measurement?], earlier: [Measurement?]) -> Bool {
  line.size == earlier.size and every slot in 0..line.size {
    if line[slot] is some(measurement) and line[slot] != earlier[slot] {
      measurement.cover == today.cover
        and measurement.taken == Occasion { day: today.day, slope: today.conditions.slope }
        and (slot * spacing - today.conditions.rainfall).abs() <= 5
    }
  }
}

pub fn Trace.new() -> Trace { Trace {} }

// Records a day, from the climate as that began and as it ended. While the rain holds steady its
// mark goes on following the grass, which may take years to settle.
pub fn Trace.record(edit self, day: Size, dawn: Climate, dusk: Climate, cover: Size) {
  proved require day > @latest_day()
  claim @latest_day() <= day
  claim @has_gained_only(Facts { day, conditions: dusk.now, cover }, old self)

  // A drought is over by dusk on the day of its last fall, so this has to go by dawn.
  if dawn.phase() == :settling { return }

  (rainfall, slope) = (dusk.now.rainfall, dusk.now.slope)
  if slope != @slope { @trend = none }
  if rainfall < dawn.now.rainfall and @trend != :decline { self = Trace { slope, trend: :decline } }
  if rainfall > dawn.now.rainfall and @trend == :decline { @trend = :recovery }

  @latest = proof_only(Occasion { day, slope })
  measurement = Measurement { cover, taken: @latest }
  slot = (rainfall + spacing / 2) / spacing
  if @trend == :decline { @decline[slot] = measurement }
  if @trend == :recovery { @recovery[slot] = measurement }

  // The day that the rain reaches its height is the last of the recovery.
  if dusk.phase() == :settling { @trend = none }
}

// All that the page shows of a trace.
pub data Chart { now: Mark, decline: List<Mark>, recovery: List<Mark>, widest_gap: Gap? }

// Whether a chart has just this trace's marks, each in its own line, and the widest gap between
// them.
pub spec fn Trace.is_shown_by(self, chart: Chart) -> Bool {
  lists(chart.decline, @decline)
    and lists(chart.recovery, @recovery)
    and @is_widest_gap(chart.widest_gap)
}

spec fn lists(marks: [Mark], line: [Measurement?]) -> Bool {
  marks.all(
    mark => mark.rainfall % spacing == 0
      and mark.rainfall / spacing < line.size
      and line[mark.rainfall / spacing]?.cover == mark.cover
  )
    and marks.size == line.count(recorded => recorded is not none)
    and every k in 1..marks.size { marks[k - 1].rainfall < marks[k].rainfall }
}

// How far the recovery fell short of the decline at one rainfall. It's 0 unless both have a mark
// there.
spec fn Trace.shortfall(self, slot: Int) -> Int {
  require 0 <= slot < slots

  if @decline[slot] is some(fall) and @recovery[slot] is some(rise) {
    fall.cover - rise.cover
  } else {
    0
  }
}

// Whether a gap has the two lines' covers at one rainfall, and is 2% of the plain or more.
spec fn Trace.has_gap(self, gap: Gap) -> Bool {
  slot = gap.rainfall / spacing
  gap.rainfall % spacing == 0
    and @decline[slot]?.cover == gap.in_decline
    and @recovery[slot]?.cover == gap.in_recovery
    and gap.in_decline - gap.in_recovery >= 20
}

spec fn Trace.is_widest_gap(self, widest: Gap?) -> Bool {
  gap = widest else return every slot in 0..slots { @shortfall(slot) < 20 }
  @has_gap(gap) and every slot in 0..slots { @shortfall(slot) <= gap.in_decline - gap.in_recovery }
}

pub fn Trace.chart(self, now: Mark) -> Chart {
  claim result.now == now and @is_shown_by(result)

  Chart { now, decline: @line(:decline), recovery: @line(:recovery), widest_gap: @widest_gap() }
}

// The marks of one line, from the least rain to the most.
fn Trace.line(self, trend: Trend) -> List<Mark> {
  claim lists(result, if trend == :decline { @decline } else { @recovery })

  var marks = List<Mark>()
  for slot, recorded in (if trend == :decline { @decline } else { @recovery }) {
    cover = recorded?.cover else continue
    marks.push(Mark { rainfall: slot * spacing, cover })
  }

  marks
}

// The same rain, and the two covers that it has supported.
pub data Gap { rainfall: Rainfall, in_decline: Size, in_recovery: Size }

// Where the recovery has fallen furthest short of the decline, if that's by enough to notice.
fn Trace.widest_gap(self) -> Gap? {
  claim @is_widest_gap(result)

  var gaps = List<Gap>()
  for slot, recorded in @decline {
    invariant every gap in gaps { @has_gap(gap) }
    invariant every done in 0..slot {
      @shortfall(done) < least_gap
        or any gap in gaps { gap.in_decline - gap.in_recovery == @shortfall(done) }
    }

    in_decline = recorded?.cover else continue
    in_recovery = @recovery[slot]?.cover else continue
    if in_decline - in_recovery >= least_gap {
      gaps.push(Gap { rainfall: slot * spacing, in_decline, in_recovery })
    }
  }

  gaps.max_by(gap => gap.in_decline - gap.in_recovery)
}
