// What the student has chosen, and the orders that are waiting for the world's next frame.
import ./tools { Tool }
import ./world { Order }

pub table Pace | days_a_second: F64 {
  paused       | 0.0
  steady       | 60.0
  fast         | 240.0
}

pub var pace = Pace.steady
pub var tool = Tool.graze
pub var shows_soil = false

var orders: List<Order> = []

pub fn set_pace(chosen: Pace) { @pace = chosen }

pub fn pick_up(chosen: Tool) { @tool = chosen }

pub fn toggle_soil() { @shows_soil = not @shows_soil }

pub fn give(order: Order) { @orders.push(order) }

pub fn take_orders() -> List<Order> { replace(edit @orders, []) }
