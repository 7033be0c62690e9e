// All that the student is working on: their own world, and any experiment on it. It runs as Wasm,
// which is several times faster here than JavaScript, so the page only calls what's exported.
import ./difference { Tally }
import ./ledger { Ledger }
import ./plain { Plain }
import ./world { Order, Readings, Sight, World }

// Nothing is sown but the opening pattern, and what the student orders.
claim never uses Plain.sow except [World.new, World.obey]

// The control is a whole world, with its own goats and its own weather, which gets the same orders.
data Experiment { start: World, control: World }

pub unique type Study { mine: World, experiment: Experiment? = none }

pub type Ending = keep_mine | go_back

// What the page shows of an experiment. The covers are in tenths of a percent.
pub data Comparison {
  days: Size,
  my_cover: Size,
  control_cover: Size,
  tally: Tally,
  control_ledger: Ledger,
}

export fn Study.new() -> Study { Study { mine: World() } }

export fn Study.start_experiment(edit self) {
  if @experiment is none { @experiment = Experiment { start: @mine, control: @mine } }
}

export fn Study.end_experiment(edit self, ending: Ending) {
  experiment = @experiment.take() else return
  if ending == :go_back { @mine = experiment.start }
}

export fn Study.pass_day(edit self) {
  @mine.pass_day()
  if edit @experiment is some(experiment) { experiment.control.pass_day() }
}

export fn Study.obey(edit self, order: Order) {
  @mine.obey(order)
  if is_for_both(order) and edit @experiment is some(experiment) { experiment.control.obey(order) }
}

table is_for_both(order: Order) -> Bool {
  :set_rainfall(_) or :set_slope(_) or :start_drought or :stop_drought => true
  :graze(_) or :sow(_) or :dig(_)                                      => false
}

export fn Study.is_too_close(self, order: Order) -> Bool { @mine.is_too_close(order) }

export fn Study.readings(self) -> Readings { @mine.readings() }

export fn Study.comparison(self) -> Comparison? {
  experiment = try @experiment
  (mine, control) = (@mine.plain, experiment.control.plain)
  Comparison {
    days: mine.day - experiment.start.day(),
    my_cover: mine.sward.cover(),
    control_cover: control.sward.cover(),
    tally: difference.tally(mine.sward, control.sward),
    control_ledger: ledger.of(control.water),
  }
}

export fn Study.sight(self) -> Sight { @mine.sight() }
