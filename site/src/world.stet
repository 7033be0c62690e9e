// All that lives and changes in the world. It knows nothing of the page or the GPU. It holds its
// own chances too, so a copy of it goes just as it does.
import random
import shading { Vec2, fract, noise, step, vec2 }
import ./climate { Climate, Phase }
import ./herd { Goat, Herd }
import ./hollows { Hollow }
import ./land { whole_plain }
import ./ledger { Ledger, Totals }
import ./plain { Conditions, Plain }
import ./runoff { Rainfall, Slope }
import ./samples
import ./sward
import ./trace { Chart, Facts, Mark, Trace }

const opening = Conditions { rainfall: 640, slope: 75 }

// Bare crust is too dry for seed, so the world begins with a soaking.
const soaking = Conditions { rainfall: 1000, slope: 0 }

pub const sowing_reach: F32 = 5

// The moment that the student is counting the rain from.
data Count { day: Size, totals: Totals }

pub type World {
  pub readonly plain: Plain,
  count: Count? = none,
  trace: Trace = Trace(),
  climate: Climate = Climate(opening),
  herd: Herd = Herd(vec2(78, 56)),
  chance: random.Rng = random.new(2),
}
  claim @plain.grid == whole_plain
  // Only the passing of a day moves water or adds grass.
  claim every method except [pass_day] { @plain.has_stood_still_since(old @plain) }
  // Only the passing of a day changes the weather or the trace.
  claim every method except [pass_day] { @climate.now == old @climate.now }
  claim every method except [pass_day] { identical(@trace, old @trace) }
  // Only an order or a day moves a slider, or starts or stops a drought.
  claim every method except [pass_day, obey] { identical(@climate, old @climate) }
  // Only an order or a day changes a hollow.
  claim every method except [pass_day, obey] { identical(@plain.hollows, old @plain.hollows) }
  // Only an order starts or stops a count.
  claim every method except [obey] { identical(@count, old @count) }
  claim if @count is some(count) { count.day <= @plain.day }
  claim @trace.latest_day() <= @plain.day
  // A trace has ended by the time that a drought is settling.
  claim if @climate.phase() == :settling { not @trace.is_being_drawn() }

// What the student can ask of the world.
pub type Order =
  | set_rainfall(Rainfall)
  | set_slope(Slope)
  | start_drought
  | stop_drought
  | start_count
  | stop_count
  | graze(Vec2)
  | sow(Vec2)
  | dig(Vec2)

// A plain is green if grass covers even one plot. Otherwise it's dormant if it has seed, and sparse
// if it has only a few blades.
pub type Life = green | dormant | sparse | dead

// What the page shows in words and figures.
pub data Readings {
  year: Size,
  aim: Conditions,
  drought: Phase?,
  life: Life,
  ledger: Ledger,
  days_counted: Size?,
  chart: Chart,
}

// What the GPU draws.
pub data Sight {
  day: Size,
  conditions: Conditions,
  samples: List<u32>,
  hollows: List<Hollow>,
  goats: List<Goat>,
}

// Bands take years to line up by themselves, so the first seed is sown along the contours. The
// grass then grows from it by the usual rules, before anyone is watching.
pub fn World.new() -> World {
  claim result.trace.is_blank()

  var plain = Plain(whole_plain)
  for _ in 0..115 { plain.pass_day(soaking) }
  for plot in 0..whole_plain.size() {
    if is_sown_first(land.center_of(whole_plain, plot)) { plain.sow(plot, sward.most_seeds_shed) }
  }

  for _ in 0..250 { plain.pass_day(opening) }
  World { plain }
}

// The level shelf is sown in clumps. Some of the bands are half a step out, so that they fork.
fn is_sown_first(at: Vec2) -> Bool {
  if land.downhill(at).length() < 0.55 { return noise(at / 4.2) > 0.6 }
  offset = noise(at / 19 + 4.1) * 1.1 + step(0.55, noise(at / 34 + 2.2)) * 0.5
  fract(land.height(at) / 13.5 + offset) < 0.3
}

pub fn World.pass_day(edit self) {
  claim @climate.is_a_day_after(old @climate)
  claim @climate.is_as_announced(old @climate)

  // The plain passes one day, in the conditions that the page shows, and is then only grazed.
  claim before Plain.pass_day(plain, _) { identical(plain, old @plain) }
  claim any Plain.pass_day(passed, conditions) returned _ {
    conditions == @climate.now and @plain.has_only_been_cut_since(passed)
  }

  // So the day as a whole keeps the plain's rules.
  claim @plain.is_a_day_of_rain_after(old @plain, @climate.now.rainfall)
  claim @plain.has_water_only_from_nearby(old @plain, @climate.now.rainfall)
  claim if @climate.now.rainfall == 0 { @plain.has_stayed_dry_since(old @plain) }
  claim @plain.has_paid_for_growth_since(old @plain)
  claim @plain.has_spread_only_from(old @plain)
  claim if old @plain.is_dead() { @plain.is_dead() }

  // A new mark holds the plain's cover at the end of this day, at this day's rain.
  claim @trace.has_gained_only(
    Facts { day: @plain.day, conditions: @climate.now, cover: @plain.sward.cover() },
    old @trace,
  )

  // A drought's settling never changes the lines.
  claim if old @climate.phase() == :settling { @trace.is_at_rest_since(old @trace) }

  // Nor do the steady years after it, since only a fall of the rain changes a trace that has ended.
  claim if not (old @trace).is_being_drawn()
      and @climate.now.rainfall >= old @climate.now.rainfall {
    @trace.is_at_rest_since(old @trace)
  }

  dawn = @climate
  @climate.pass_day()
  @plain.pass_day(@climate.now)
  @herd.pass_day(edit @plain)
  @trace.record(@plain.day, dawn, @climate, @plain.sward.cover())
}

// Whether two worlds are on the same day, with the same weather, sliders and drought, have had the
// same rain, and count it from the same moment.
pub spec fn World.keeps_pace_with(self, other: World) -> Bool {
  @plain.day == other.plain.day
    and @climate == other.climate
    and @plain.water.rained == other.plain.water.rained
    and @count?.day == other.count?.day
    and @count?.totals.rained == other.count?.totals.rained
}

// Whether this is a dig that would be refused, for being too close to a fresh hollow.
pub fn World.is_too_close(self, order: Order) -> Bool {
  order is :dig(place) and @plain.hollows.is_too_close(place)
}

pub fn World.obey(edit self, order: Order) {
  // An order moves only its own slider.
  claim @climate.aim == match order {
    :set_rainfall(rainfall) => Conditions { ..old @climate.aim, rainfall }
    :set_slope(slope) => Conditions { ..old @climate.aim, slope }
    else => old @climate.aim
  }

  // A drought starts only when it's asked for, and stops when the student takes the rain back.
  claim match order {
    :start_drought => @climate.has_a_new_drought()
    :stop_drought | :set_rainfall(_) => @climate.phase() is none
    else => @climate.phase() == old @climate.phase()
  }

  // Seed comes only with an order to sow, and only within the sower's reach.
  claim match order {
    :sow(place) => @is_sown_only_around(place, old self)
    else => @plain.has_only_been_cut_since(old @plain)
  }

  // Only digging takes grass at once, and only where it's ordered.
  claim match order {
    :dig(place) => @plain.is_uprooted_only_around(place, old @plain)
    else => @plain.sward.grass == old @plain.sward.grass
  }

  // Only digging takes a hollow away at once, and only one that it shares a plot with.
  claim match order {
    :dig(place) => @plain.hollows.are_spared_by_dig(whole_plain, place, old @plain.hollows)
    else => identical(@plain.hollows, old @plain.hollows)
  }

  // A count runs from the latest order to start one, until it's stopped.
  claim match order {
    :start_count => @count == Count { day: @plain.day, totals: ledger.totals_of(@plain.water) }
    :stop_count => @count is none
    else => identical(@count, old @count)
  }

  // Nothing from the past is left in a new count.
  claim if order == :start_count and @ledger() returns shown {
    shown == Ledger { rained: 0, surface: 0, soil: 0, used: 0, evaporated: 0, gone_downhill: 0 }
  }

  // Starting or stopping a count changes nothing else.
  claim if order is :start_count | :stop_count { @differs_only_in_count_from(old self) }

  match order {
    :set_rainfall(rainfall) => @climate.set_rainfall(rainfall)
    :set_slope(slope) => @climate.set_slope(slope)
    :start_drought => @climate.start_drought()
    :stop_drought => @climate.stop_drought()
    :start_count => @count = Count { day: @plain.day, totals: ledger.totals_of(@plain.water) }
    :stop_count => @count = none
    :graze(place) => @herd.call_to(place)
    :sow(place) => @scatter_seed(place)
    :dig(place) => @plain.dig(place)
  }
}

spec fn World.differs_only_in_count_from(self, other: World) -> Bool {
  identical(World { ..self, count: none }, World { ..other, count: none })
}

// Nor does a count make a difference later. So a world that has stopped counting is identical to
// one that never began.
pub proof fn counting_changes_nothing(counted: World, uncounted: World, order: Order) {
  require counted.differs_only_in_count_from(uncounted)
  claim if after_a_day(counted) returns one and after_a_day(uncounted) returns other {
    one.differs_only_in_count_from(other)
  }

  claim if after_order(counted, order) returns one and after_order(uncounted, order) returns other {
    one.differs_only_in_count_from(other)
  }
}

// These two are what a world does by itself. Only the claims call them.

pub fn after_a_day(take alone: World) -> World {
  alone.pass_day()
  alone
}

pub fn after_order(take alone: World, order: Order) -> World {
  alone.obey(order)
  alone
}

// The five plots are written out, so that a change to `sowing_reach` can't move the rule with it.
spec fn World.is_sown_only_around(self, place: Vec2, earlier: World) -> Bool {
  every plot in 0..whole_plain.size() {
    @plain.sward.seeds[plot] == earlier.plain.sward.seeds[plot]
      or (land.center_of(whole_plain, plot) - place).length() <= 5
  }
}

fn World.scatter_seed(edit self, place: Vec2) {
  claim @is_sown_only_around(place, old self)

  throw_handful(edit @plain, edit @chance, place)
}

// A handful falls unevenly, and thins out toward its edge. It's given just these parts of the
// world, which shows the prover that a count can't affect it.
fn throw_handful(edit plain: Plain, edit chance: random.Rng, place: Vec2) {
  for plot in land.plots_within(whole_plain, place, sowing_reach) {
    distance = (land.center_of(whole_plain, plot) - place).length() / sowing_reach
    if F32(chance.float()) > distance * distance { plain.sow(plot, 4 + chance.below(7)) }
  }
}

pub fn World.readings(self) -> Readings {
  // The dot and "Grass cover" show the plain as it is now, even between one day and the next.
  claim result.chart.now == Mark { rainfall: @climate.now.rainfall, cover: @plain.sward.cover() }
  claim @trace.is_shown_by(result.chart)

  // The account, the sliders and the drought's button are this world's too.
  claim result.ledger == @ledger()
  claim match @count {
    some(count) => result.days_counted is some(days) and count.day + days == @plain.day
    none => result.days_counted is none
  }

  claim result.aim == @climate.aim and result.drought == @climate.phase()

  // The student is told that rain alone can't help, that the grass has gone, or that seed is
  // waiting, only if that's so.
  claim (result.life == :dead) == @plain.is_dead()
  claim (result.life == :green) == (any grass in @plain.sward.grass { grass >= sward.thick })
  claim if result.life != :green {
    (result.life == :dormant) == (any seeds in @plain.sward.seeds { seeds > 0 })
  }

  Readings {
    year: @plain.day / runoff.days_in_year,
    aim: @climate.aim,
    drought: @climate.phase(),
    life: @life(),
    ledger: @ledger(),
    days_counted: @count.map(count => @plain.day - count.day),
    chart: @trace.chart(Mark { rainfall: @climate.now.rainfall, cover: @plain.sward.cover() }),
  }
}

pub fn World.ledger(self) -> Ledger {
  claim result == match @count {
    some(count) => ledger.of(@plain.water, since: count.totals)
    none => ledger.of(@plain.water)
  }

  ledger.of(@plain.water, since: @count?.totals else ledger.before_any_rain)
}

fn World.life(self) -> Life {
  if @plain.sward.grass.any(grass => grass >= sward.thick) { return :green }
  if @plain.sward.seeds.any(seeds => seeds > 0) { return :dormant }
  if @plain.is_dead() { :dead } else { :sparse }
}

pub fn World.samples(self) -> List<u32> { samples.pack_all(@plain) }

pub fn World.day(self) -> Size { @plain.day }

pub fn World.conditions(self) -> Conditions { @climate.now }

pub fn World.hollows(self) -> List<Hollow> { @plain.hollows.all }

pub fn World.sight(self) -> Sight {
  Sight {
    day: @day(),
    conditions: @conditions(),
    samples: @samples(),
    hollows: @hollows(),
    goats: @herd.goats,
  }
}
