// What a mouse or fingers do on the canvas. One pointer uses the chosen tool. Two fingers, or
// another mouse button, move the view instead.
import browser
import extra/gestures { Motion }
import ./controls
import ./double_click
import ./navigation
import ./ring

// A drag uses its tool at least this often, in pixels, so that a quick one leaves no gaps.
const stride = 12.0

var pointers = gestures.Pointers()
var is_using_tool = false
var has_press_given_order = false

// The fingers that are over the plain, its buttons included. A pinch lasts until they've all gone.
var fingers = Set<Int>()
var is_pinching = false

// A finger may be the first of a pinch, so it does nothing until it moves or lifts.
pub fn press(event: PointerEvent) {
  if double_click.is_second_press(event) { return }
  @pointers.press(event)
  @is_using_tool = @pointers.count() == 1 and event.button == 0 and controls.tool != :look
  @has_press_given_order = @is_using_tool and not event.touch and use_tool(event.x, event.y)
}

pub fn move(event: PointerEvent) {
  if event.touch { ring.hide() } else { ring.follow_mouse(event.x, event.y) }
  motion = @pointers.move(event) else return
  if @is_using_tool { drag_tool(motion) } else { navigation.follow(motion) }
}

pub fn lift(event: PointerEvent) {
  is_tap = @pointers.lift(event)
  if is_tap and @has_press_given_order { controls.finish_click() }
  if is_tap and @is_using_tool and event.touch { click_tool(event.x, event.y) }
}

pub fn cancel(event: PointerEvent) { @pointers.cancel(event) }

pub fn count_finger(event: PointerEvent) {
  if not event.touch { return }

  // A finger that lifts from a button that has gone may not be heard, so a lone one starts afresh.
  is_alone = browser.event_of(event.handle)?.as<browser.PointerEvent>()?.is_primary == true
  if is_alone { @fingers.clear() }
  @fingers.add(event.id)
  @is_pinching = @fingers.size > 1
}

pub fn forget_finger(event: PointerEvent) {
  @fingers.swap_remove(event.id)
  if @fingers.is_empty() { @is_pinching = false }
}

fn drag_tool(motion: Motion) {
  steps = (max(motion.dx.abs(), motion.dy.abs()) / stride).ceil().to_int_clamped(1, 200)
  for step in reverse 0..steps {
    behind = F64(step) / F64(steps)
    use_tool(motion.x - motion.dx * behind, motion.y - motion.dy * behind)
  }
}

pub fn click_tool(x: F64, y: F64) {
  if use_tool(x, y) { controls.finish_click() }
}

// Returns whether that gave an order.
fn use_tool(x: F64, y: F64) -> ignorable Bool {
  if @is_pinching or not controls.is_tool_in_hand { return false }
  target = navigation.viewport.place_at(x, y) else return false
  order = controls.tool.order_at(target) else return false
  controls.give(order)
  true
}
