// What a mouse or fingers do on the canvas. One uses the chosen tool. Two fingers, the wheel or
// another mouse button move the view instead.
import shading { Vec2 }
import extra/gestures { Motion }
import ./controls
import ./viewport { Viewport }

// A drag uses its tool at least this often, in pixels, so that a quick one leaves no gaps.
const stride = 12.0

pub var outlook = Viewport()

// The pixel that a mouse is over. A finger has none, since it can't hover.
var hovered: (F64, F64)? = none
pub live place: Vec2? = if @hovered is some((x, y)) { @outlook.place_at(x, y) } else { none }

var pointers = gestures.Pointers()
var is_using_tool = false

pub fn resize(width: F64, height: F64) { @outlook.resize(width, height) }

pub fn zoom_by(scale: F64) { @outlook.zoom_by(scale) }

// A finger may be the first of a pinch, so it does nothing until it moves or lifts.
pub fn press(event: PointerEvent) {
  @pointers.press(event)
  @is_using_tool = @pointers.count() == 1 and event.button == 0 and controls.tool != :look
  if @is_using_tool and not event.touch { use_tool(event.x, event.y) }
}

pub fn move(event: PointerEvent) {
  @hovered = if event.touch { none } else { (event.x, event.y) }
  motion = @pointers.move(event) else return
  if @is_using_tool { drag_tool(motion) } else { @outlook.follow(motion) }
}

pub fn lift(event: PointerEvent) {
  is_tap = @pointers.lift(event)
  if is_tap and @is_using_tool and event.touch { use_tool(event.x, event.y) }
}

pub fn cancel(event: PointerEvent) { @pointers.cancel(event) }

pub fn leave() { @hovered = none }

pub fn turn_wheel(event: PointerEvent) {
  @outlook.follow(gestures.wheel(event, always_zooms: true))
}

fn drag_tool(motion: Motion) {
  steps = (max(motion.dx.abs(), motion.dy.abs()) / stride).ceil().to_int_clamped(1, 200)
  for step in reverse 0..steps {
    behind = F64(step) / F64(steps)
    use_tool(motion.x - motion.dx * behind, motion.y - motion.dy * behind)
  }
}

fn use_tool(x: F64, y: F64) {
  target = @outlook.place_at(x, y) else return
  if controls.tool.order_at(target) is some(order) { controls.give(order) }
}
