// All that the student is working on: their own world, and any experiment on it. It runs as Wasm,
// which is several times faster here than JavaScript, so the page only calls what's exported.
import ./difference { Tally }
import ./ledger { Ledger }
import ./plain { Plain }
import ./record { Record, Row }
import ./world { Order, Readings, Sight, World, after_a_day, after_order }

// Nothing is sown but the opening pattern, and what the student orders.
claim never uses Plain.sow except [World.new, World.obey]

// The control is a whole world, with its own goats and its own weather, which gets the same orders.
// Only the claims read `is_treated`, which says whether a tool has been used since the start.
type Experiment {
  start: World,
  control: World,
  record: Record,
  is_treated: ProofOnly<Bool> = proof_only(false),
}
  // The record has every row that's due, and no more.
  claim @record.next_day() - @record.gap
    <= @control.plain.day - @start.plain.day
    < @record.next_day()

pub unique type Study { mine: World, experiment: Experiment? = none }
  claim if @experiment is some(running) { running.control.keeps_pace_with(@mine) }
  // The student is never shown a difference that they didn't make.
  claim if @experiment is some(running) { running.is_treated or identical(running.control, @mine) }
  // Nothing else changes my world, or an experiment that's running.
  claim every method except [pass_day, obey, end_experiment] {
    identical(@mine, old @mine)
      and (old @experiment is none or identical(@experiment, old @experiment))
  }

pub type Ending = keep_mine | go_back

// What the page shows of an experiment. The covers are in tenths of a percent.
pub data Comparison {
  days: Size,
  my_cover: Size,
  control_cover: Size,
  tally: Tally,
  control_ledger: Ledger,
  rows: List<Row>,
}

export fn Study.new() -> Study {
  claim identical(result.mine, World()) and result.experiment is none

  Study { mine: World() }
}

export fn Study.has_experiment(self) -> Bool { @experiment is not none }

export fn Study.start_experiment(edit self) {
  claim if old @experiment is none {
    @experiment is some(begun)
      and identical(begun.start, @mine)
      and identical(begun.control, @mine)
      and not begun.is_treated
      and begun.record.rows == [measure(0, @mine, @mine)]
      and begun.record.gap == 30
  }

  if @has_experiment() { return }
  @experiment = Experiment {
    start: @mine,
    control: @mine,
    record: Record(measure(0, @mine, @mine)),
  }
}

export fn Study.end_experiment(edit self, ending: Ending) {
  claim @experiment is none
  claim if ending == :go_back and old @experiment is some(ended) {
    identical(@mine, ended.start)
  } else {
    identical(@mine, old @mine)
  }

  experiment = @experiment.take() else return
  if ending == :go_back { @mine = experiment.start }
}

export fn Study.pass_day(edit self) {
  claim identical(@mine, after_a_day(old @mine))
  claim match old @experiment {
    some(dawn) => @experiment is some(dusk) and dusk.is_a_day_after(dawn, @mine)
    none => @experiment is none
  }

  @mine.pass_day()
  if edit @experiment is some(experiment) { experiment.pass_day(@mine) }
}

// Whether the control has passed a day by itself, and the record has gained just any row that fell
// due.
spec fn Experiment.is_a_day_after(self, dawn: Experiment, mine: World) -> Bool {
  identical(@control, after_a_day(dawn.control))
    and identical(@start, dawn.start)
    and @is_treated == dawn.is_treated
    and if @days() == dawn.record.next_day() {
      @record.has_gained(measure(@days(), mine, @control), dawn.record)
    } else {
      @record == dawn.record
    }
}

// Catches up with the student's world, which has just passed a day.
fn Experiment.pass_day(edit self, mine: World) {
  day = @days() + 1
  @control.pass_day()
  if day == @record.next_day() { @record.add(measure(day, mine, @control)) }
}

fn Experiment.days(self) -> Size { @control.day() - @start.day() }

fn measure(day: Size, mine: World, control: World) -> Row {
  claim result.day == day and result.conditions == mine.conditions()
  claim result.tally == difference.tally(mine.plain.sward, control.plain.sward)

  tally = difference.tally(mine.plain.sward, control.plain.sward)
  Row { day, conditions: mine.conditions(), tally }
}

export fn Study.obey(edit self, order: Order) {
  claim identical(@mine, after_order(old @mine, order))
  claim match old @experiment {
    some(earlier) => @experiment is some(later) and later.has_heard(order, earlier)
    none => @experiment is none
  }

  @mine.obey(order)
  if edit @experiment is some(experiment) {
    if is_for_both(order) {
      experiment.control.obey(order)
    } else {
      experiment.is_treated = proof_only(true)
    }
  }
}

// Whether the control has obeyed this order, unless it's to graze, sow or dig.
spec fn Experiment.has_heard(self, order: Order, earlier: Experiment) -> Bool {
  is_treatment = order is :graze(_) | :sow(_) | :dig(_)
  (if is_treatment {
    identical(@control, earlier.control)
  } else {
    identical(@control, after_order(earlier.control, order))
  })
    and @is_treated == (earlier.is_treated or is_treatment)
    and identical(@start, earlier.start)
    and @record == earlier.record
}

table is_for_both(order: Order) -> Bool {
  :set_rainfall(_) or :set_slope(_) or :start_drought or :stop_drought => true
  :start_count or :stop_count     => true
  :graze(_) or :sow(_) or :dig(_) => false
}

export fn Study.is_too_close(self, order: Order) -> Bool { @mine.is_too_close(order) }

export fn Study.readings(self) -> Readings {
  claim result == @mine.readings()

  @mine.readings()
}

export fn Study.comparison(self) -> Comparison? {
  claim (result is none) == (@experiment is none)
  claim if result is some(shown) and @experiment is some(running) {
    shown.days == @mine.plain.day - running.start.plain.day
      and shown.my_cover == @mine.plain.sward.cover()
      and shown.control_cover == running.control.plain.sward.cover()
      and shown.tally == difference.tally(@mine.plain.sward, running.control.plain.sward)
      and shown.control_ledger == running.control.ledger()
      and shown.rows == running.record.rows
  }

  // Both accounts add up to the same total.
  claim if @mine.ledger() returns my_ledger {
    if result is some(shown) { shown.control_ledger.rained == my_ledger.rained }
  }

  experiment = try @experiment
  (mine, control) = (@mine.plain, experiment.control.plain)

  // Each account's total is its rain, shared over the same number of plots.
  prove mine.water.soil.size == 18_816 and control.water.soil.size == 18_816
  Comparison {
    days: experiment.days(),
    my_cover: mine.sward.cover(),
    control_cover: control.sward.cover(),
    tally: difference.tally(mine.sward, control.sward),
    control_ledger: experiment.control.ledger(),
    rows: experiment.record.rows,
  }
}

export fn Study.sight(self) -> Sight { @mine.sight() }

export fn Study.sight_of_control(self) -> Sight? { (try @experiment).control.sight() }

// The number of each plot's Change, which is quicker to pass to the GPU than the Change itself.
export fn Study.changes(self) -> List<u32>? {
  control = (try @experiment).control
  difference.changes(@mine.plain.sward, control.plain.sward).map(change => u32(Int(change)))
}
