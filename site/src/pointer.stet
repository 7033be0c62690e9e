// What a mouse or a finger does on the canvas. Whether it uses the tool is settled in two steps.
// `begin` says what the press is for, once, as it goes down. `use_tool` then asks, at each pixel,
// about the things that can change during a drag.
import browser
import extra/gestures { Motion }
import ./controls
import ./double_click
import ./navigation
import ./pinch
import ./ring

// A drag uses its tool at least this often, in pixels, so that a quick one leaves no gaps.
const stride = 12.0

// A mouse uses the tool as it goes down. A finger may be the first of a pinch, so it waits until it
// moves or lifts.
type Purpose = move_view | tool_by_mouse(gave_order: Bool) | tool_by_finger

// A new press sets this for any that are already down too, so a second finger moves the view.
var purpose = Purpose.move_view

// This tells taps from drags. It has just what's down on the canvas, by mouse or by finger.
var pointers = gestures.Pointers()

pub fn press(event: PointerEvent) {
  if double_click.is_second_press(event) { return }
  @pointers.press(event)
  @purpose = begin(event, is_alone: @pointers.count() == 1)
}

fn begin(event: PointerEvent, is_alone: Bool) -> Purpose {
  if not is_alone or event.button != 0 or controls.tool == :move { return :move_view }
  if event.touch { :tool_by_finger } else { :tool_by_mouse(use_tool(event.x, event.y)) }
}

pub fn move(event: PointerEvent) {
  if event.touch { ring.hide() } else { ring.follow_mouse(event.x, event.y) }
  motion = @pointers.move(event) else return
  if @purpose == :move_view { navigation.follow(motion) } else { drag_tool(motion) }
}

pub fn lift(event: PointerEvent) {
  is_tap = @pointers.lift(event)
  if not is_tap { return }
  match @purpose {
    :move_view => {}
    :tool_by_mouse(gave_order) => if gave_order { controls.end_click() }
    :tool_by_finger => click_tool(event.x, event.y)
  }
}

pub fn cancel(event: PointerEvent) { @pointers.cancel(event) }

fn drag_tool(motion: Motion) {
  steps = (max(motion.dx.abs(), motion.dy.abs()) / stride).ceil().to_int_clamped(1, 200)
  for step in reverse 0..steps {
    behind = F64(step) / F64(steps)
    use_tool(motion.x - motion.dx * behind, motion.y - motion.dy * behind)
  }
}

// A tap, or Enter, is a whole click at once.
pub fn click_tool(x: F64, y: F64) {
  if use_tool(x, y) { controls.end_click() }
}

// Returns whether that gave an order. There's none in a pinch, on Control, with Move, or where the
// canvas doesn't show the plain.
fn use_tool(x: F64, y: F64) -> ignorable Bool {
  if pinch.is_under_way or not controls.is_tool_in_hand { return false }
  target = navigation.viewport.place_at(x, y) else return false
  order = controls.tool.order_at(target) else return false
  controls.give(order)
  true
}
