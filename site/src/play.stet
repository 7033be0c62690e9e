// Runs the world in time with the screen, and draws it.
import browser
import gpu
import graphics
import ./controls { Input, Pace }
import ./marker { Marker }
import ./navigation
import ./refusal
import ./ring
import ./scene { Scene }
import ./study { Comparison, Ending, Study }
import ./world { Readings }

// A hidden tab gets no frames, and a slow one gets few. The world waits for them.
const longest_frame = 0.05
const most_days_in_a_frame = 6.0

// Each pixel of ground takes a good deal of work, so a very fine screen gets fewer than it has.
const most_pixels = 2_600_000

// Figures that changed at every frame would be hard to read.
const seconds_between_readings = 0.1

// A GPU is missing only if there has never been one. One that's found has a number, which tells it
// from one that was lost before.
pub type Graphics = searching | missing | found(Size) | lost

pub var graphics_card = Graphics.searching
pub var readings: Readings? = none
pub var comparison: Comparison? = none

// A browser may take its GPU away, as after a long sleep, and then have none for a while.
task find_gpu {
  var tries = 0
  loop {
    tries += 1
    if await gpu.start() {
      @graphics_card = :found(tries)
      await gpu.lost()
      @graphics_card = :lost
    } else if @graphics_card == :searching {
      @graphics_card = :missing
    }

    await sleep(2s)
  }
}

// The world outlasts any one GPU, so a student's work isn't lost with it.
pub fn run(canvas: HTMLCanvasElement) {
  // The world gets no orders but those that the controls had waiting.
  claim before Study.obey(_, order) {
    last controls.take_inputs returned waiting
      and any given in waiting { identical(given, Input.order(order)) }
  }

  // An experiment starts, or ends in one way or the other, only when the student has asked.
  claim before Study.start_experiment(_) {
    last controls.take_inputs returned waiting
      and any given in waiting { given is :start_experiment }
  }

  claim before Study.end_experiment(_, ending) {
    last controls.take_inputs returned waiting
      and any given in waiting { identical(given, Input.end_experiment(ending)) }
  }

  var study = Study()
  take_readings(study)
  loop {
    _ = await Window.next_frame()
    if @graphics_card is :found(_) { await run_until_gpu_is_lost(edit study, canvas) }
  }
}

fn take_readings(study: Study) {
  @readings = study.readings()
  @comparison = study.comparison()
}

fn run_until_gpu_is_lost(edit study: Study, canvas: HTMLCanvasElement) {
  card = @graphics_card
  var scene = Scene(), refusals = refusal.Listener()
  var timekeeper = Timekeeper { last_frame: await Window.next_frame() }
  var reader = Reader { last_pace: controls.pace }
  loop {
    now = await Window.next_frame()
    if @graphics_card != card { return take_readings(study) }

    had_inputs = obey_inputs(edit study, edit scene, edit refusals)
    seconds = timekeeper.catch_up(edit study, now)
    reader.read_if_due(study, now, had_inputs)
    show(edit scene, study, canvas, seconds)
  }
}

// At the steady pace a frame is worth just about one day. If nothing were owed at first, a frame
// that came a little early would pass no day, and the next would pass two. Half a day absorbs that.
type Timekeeper { last_frame: F64, days_owed: F64 = 0.5 }

// Passes the days that have fallen due since the last frame, and returns the seconds since then.
fn Timekeeper.catch_up(edit self, edit study: Study, now: F64) -> F64 {
  seconds = min((now - @last_frame) / 1000.0, longest_frame)
  @last_frame = now
  @days_owed += min(seconds * controls.pace.days_a_second, most_days_in_a_frame)
  while @days_owed >= 1.0 {
    study.pass_day()
    @days_owed -= 1.0
  }

  seconds
}

type Reader { last_pace: Pace, next_reading: F64 = 0.0 }

// An order shows at once, and so does the day that a pause stopped on.
fn Reader.read_if_due(edit self, study: Study, now: F64, had_inputs: Bool) {
  if now >= @next_reading or had_inputs or controls.pace != @last_pace {
    take_readings(study)
    @next_reading = now + seconds_between_readings * 1000.0
    @last_pace = controls.pace
  }
}

// Returns whether any were waiting.
fn obey_inputs(edit study: Study, edit scene: Scene, edit refusals: refusal.Listener) -> Bool {
  inputs = controls.take_inputs()
  for input in inputs {
    refusals.hear(input, study)
    match input {
      :order(order) => study.obey(order)
      :end_of_click => {}
      :start_experiment => start_experiment(edit study, edit scene)
      :end_experiment(ending) => end_experiment(edit study, edit scene, ending)
    }
  }

  not inputs.is_empty()
}

// A button may be pressed again before the next frame, and then only its first press counts.

fn start_experiment(edit study: Study, edit scene: Scene) {
  if study.has_experiment() { return }
  study.start_experiment()
  scene.start_experiment()
}

fn end_experiment(edit study: Study, edit scene: Scene, ending: Ending) {
  if not study.has_experiment() { return }
  study.end_experiment(ending)
  scene.end_experiment(ending)
  controls.show(:mine)
  if ending == :go_back { controls.set_pace(:paused) }
}

fn show(edit scene: Scene, study: Study, canvas: HTMLCanvasElement, seconds: F64) {
  graphics.resize_to_display(canvas, most_pixels)
  navigation.resize(F64(canvas.client_width), F64(canvas.client_height))
  scene.follow(study, if controls.pace == :paused { 0.0 } else { seconds })
  scene.tint(if controls.showing == :difference { study.changes() } else { none })
  scene.fade_soil_map(controls.shows_soil, seconds)
  scene.draw(canvas, controls.showing, navigation.viewport.camera(), tool_marker())
}

fn tool_marker() -> Marker? {
  if not controls.is_tool_in_hand { return none }
  Marker { at: try ring.place, reach: controls.tool.reach }
}
