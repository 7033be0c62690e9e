// What a mouse, fingers or the keys do on the canvas. One pointer uses the chosen tool. Two
// fingers, the wheel or another mouse button move the view instead.
import browser
import shading { Vec2 }
import extra/gestures { Motion }
import ./controls
import ./double_click
import ./viewport { Viewport }

// A drag uses its tool at least this often, in pixels, so that a quick one leaves no gaps.
const stride = 12.0

// An arrow moves the ring by this share of what it would move the view.
const share_of_a_pan = 0.25

pub var outlook = Viewport()

// The pixel where a mouse or the arrows have put the tool's ring. A finger can't hover.
type Aim = by_mouse(F64, F64) | by_arrows(F64, F64)
var aim: Aim? = none

// The arrows' ring stays on the plain, even if a margin opens under it.
live hovered: (F64, F64)? = match @aim {
  some(:by_mouse(x, y)) => (x, y)
  some(:by_arrows(x, y)) => @outlook.kept_on_plain(x, y)
  none => none
}

pub live place: Vec2? = if @hovered is some((x, y)) { @outlook.place_at(x, y) } else { none }

var pointers = gestures.Pointers()
var is_using_tool = false
var has_press_given_order = false

// The fingers that are over the plain, its buttons included. A pinch lasts until they've all gone.
var fingers = Set<Int>()
var is_pinching = false

pub fn resize(width: F64, height: F64) { @outlook.resize(width, height) }

pub fn zoom_by(scale: F64) { @outlook.zoom_by(scale) }

// A finger may be the first of a pinch, so it does nothing until it moves or lifts.
pub fn press(event: PointerEvent) {
  if double_click.is_second_press(event) { return }
  @pointers.press(event)
  @is_using_tool = @pointers.count() == 1 and event.button == 0 and controls.tool != :look
  @has_press_given_order = @is_using_tool and not event.touch and use_tool(event.x, event.y)
}

pub fn move(event: PointerEvent) {
  @aim = if event.touch { none } else { :by_mouse(event.x, event.y) }
  motion = @pointers.move(event) else return
  if @is_using_tool { drag_tool(motion) } else { @outlook.follow(motion) }
}

pub fn lift(event: PointerEvent) {
  is_tap = @pointers.lift(event)
  if is_tap and @has_press_given_order { controls.finish_click() }
  if is_tap and @is_using_tool and event.touch { click_tool(event.x, event.y) }
}

pub fn cancel(event: PointerEvent) { @pointers.cancel(event) }

pub fn count_finger(event: PointerEvent) {
  if not event.touch { return }

  // A finger that lifts from a button that has gone may not be heard, so a lone one starts afresh.
  is_alone = browser.event_of(event.handle)?.as<browser.PointerEvent>()?.is_primary == true
  if is_alone { @fingers.clear() }
  @fingers.add(event.id)
  @is_pinching = @fingers.size > 1
}

pub fn forget_finger(event: PointerEvent) {
  @fingers.swap_remove(event.id)
  if @fingers.is_empty() { @is_pinching = false }
}

pub fn leave() { @aim = none }

pub fn turn_wheel(event: PointerEvent) {
  @outlook.follow(gestures.wheel(event, always_zooms: true))
}

// The arrows move the ring, and Enter uses the tool there. Move has no ring, so its arrows move the
// view.
pub fn press_key(event: KeyEvent) {
  if event.key == "Enter" and @hovered is some((x, y)) { click_tool(x, y) }

  motion = gestures.key(event, @outlook.width, @outlook.height) else return
  event.prevent_default()
  if controls.tool == :look or motion.scale != 1.0 {
    @outlook.follow(motion)
  } else {
    move_ring(-motion.dx * share_of_a_pan, -motion.dy * share_of_a_pan)
  }
}

// The ring appears when Tab brings the focus to the canvas, but not when a finger does.
pub fn lift_key(event: KeyEvent) {
  if event.key == "Tab" { move_ring(0.0, 0.0) }
}

// It starts in the middle.
fn move_ring(dx: F64, dy: F64) {
  (x, y) = @hovered else (@outlook.width / 2.0, @outlook.height / 2.0)
  @aim = :by_arrows(x + dx, y + dy)
}

fn drag_tool(motion: Motion) {
  steps = (max(motion.dx.abs(), motion.dy.abs()) / stride).ceil().to_int_clamped(1, 200)
  for step in reverse 0..steps {
    behind = F64(step) / F64(steps)
    use_tool(motion.x - motion.dx * behind, motion.y - motion.dy * behind)
  }
}

fn click_tool(x: F64, y: F64) {
  if use_tool(x, y) { controls.finish_click() }
}

// Returns whether that gave an order.
fn use_tool(x: F64, y: F64) -> ignorable Bool {
  if @is_pinching or not controls.is_tool_in_hand { return false }
  target = @outlook.place_at(x, y) else return false
  order = controls.tool.order_at(target) else return false
  controls.give(order)
  true
}
