// What the student has chosen, and the orders that are waiting for the world's next frame.
import ./plain { Conditions }
import ./study { Ending }
import ./tools { Tool }
import ./world { Order }

pub table Pace | days_a_second: F64 {
  paused       | 0.0
  steady       | 60.0
  fast         | 240.0
}

pub table Showing | label: Str {
  mine            | "Mine"
  control         | "Control"
  difference      | "Difference"
}

// `end_of_click` is for refusal.stet, and the world ignores it.
pub type Input = order(Order) | end_of_click | start_experiment | end_experiment(Ending)

pub var pace = Pace.steady
pub var tool = Tool.graze
pub var shows_soil = false
pub var showing = Showing.mine

// The control is only for looking at, so there every tool but Move is put down.
pub live is_tool_in_hand = @tool != :move and @showing != :control

var inputs: List<Input> = []

pub fn set_pace(chosen: Pace) { @pace = chosen }

pub fn pick_up(chosen: Tool) { @tool = chosen }

pub fn toggle_soil() { @shows_soil = not @shows_soil }

pub fn show(chosen: Showing) { @showing = chosen }

pub fn show_next() {
  @showing = Showing.all[(Int(@showing) + 1) % Showing.all.size]
}

pub fn give(order: Order) { @inputs.push(:order(order)) }

pub fn end_click() { @inputs.push(:end_of_click) }

pub fn start_experiment() { @inputs.push(:start_experiment) }

pub fn end_experiment(ending: Ending) { @inputs.push(:end_experiment(ending)) }

pub fn take_inputs() -> List<Input> { replace(edit @inputs, []) }

// Where the sliders will be once the world has obeyed the orders that are waiting. They're shown
// there at once, since a key moves a slider on from where it's shown.
pub fn aim_as_ordered(take aim: Conditions) -> Conditions {
  for input in @inputs {
    if input is :order(:set_rainfall(rainfall)) { aim.rainfall = rainfall }
    if input is :order(:set_slope(slope)) { aim.slope = slope }
  }

  aim
}
