// All that the student is working on: their own world, and any experiment on it. It runs as Wasm,
// which is several times faster here than JavaScript, so the page only calls what's exported.
import ./difference { Tally }
import ./ledger { Ledger }
import ./plain { Plain }
import ./record { Record, Row }
import ./world { Order, Readings, Sight, World }

// Nothing is sown but the opening pattern, and what the student orders.
claim never uses Plain.sow except [World.new, World.obey]

// The control is a whole world, with its own goats and its own weather, which gets the same orders.
data Experiment { start: World, control: World, record: Record }

pub unique type Study { mine: World, experiment: Experiment? = none }

pub type Ending = keep_mine | go_back

// What the page shows of an experiment. The covers are in tenths of a percent.
pub data Comparison {
  days: Size,
  my_cover: Size,
  control_cover: Size,
  tally: Tally,
  control_ledger: Ledger,
  rows: List<Row>,
}

export fn Study.new() -> Study { Study { mine: World() } }

export fn Study.has_experiment(self) -> Bool { @experiment is not none }

export fn Study.start_experiment(edit self) {
  if @has_experiment() { return }
  @experiment = Experiment {
    start: @mine,
    control: @mine,
    record: Record(measure(0, @mine, @mine)),
  }
}

export fn Study.end_experiment(edit self, ending: Ending) {
  experiment = @experiment.take() else return
  if ending == :go_back { @mine = experiment.start }
}

export fn Study.pass_day(edit self) {
  @mine.pass_day()
  if edit @experiment is some(experiment) { experiment.pass_day(@mine) }
}

// Catches up with the student's world, which has just passed a day.
fn Experiment.pass_day(edit self, mine: World) {
  @control.pass_day()
  if @days() == @record.next_day() { @record.add(measure(@days(), mine, @control)) }
}

fn Experiment.days(self) -> Size { @control.day() - @start.day() }

fn measure(day: Size, mine: World, control: World) -> Row {
  tally = difference.tally(mine.plain.sward, control.plain.sward)
  Row { day, conditions: mine.conditions(), tally }
}

export fn Study.obey(edit self, order: Order) {
  @mine.obey(order)
  if is_for_both(order) and edit @experiment is some(experiment) { experiment.control.obey(order) }
}

table is_for_both(order: Order) -> Bool {
  :set_rainfall(_) or :set_slope(_) or :start_drought or :stop_drought => true
  :graze(_) or :sow(_) or :dig(_)                                      => false
}

export fn Study.is_too_close(self, order: Order) -> Bool { @mine.is_too_close(order) }

export fn Study.readings(self) -> Readings { @mine.readings() }

export fn Study.comparison(self) -> Comparison? {
  experiment = try @experiment
  (mine, control) = (@mine.plain, experiment.control.plain)
  Comparison {
    days: experiment.days(),
    my_cover: mine.sward.cover(),
    control_cover: control.sward.cover(),
    tally: difference.tally(mine.sward, control.sward),
    control_ledger: ledger.of(control.water),
    rows: experiment.record.rows,
  }
}

export fn Study.sight(self) -> Sight { @mine.sight() }

export fn Study.sight_of_control(self) -> Sight? { (try @experiment).control.sight() }

// The number of each plot's Change, which is quicker to pass to the GPU than the Change itself.
export fn Study.changes(self) -> List<u32>? {
  control = (try @experiment).control
  difference.changes(@mine.plain.sward, control.plain.sward).map(change => u32(Int(change)))
}
