// What a mouse or fingers do on the canvas.
import extra/gestures
import ./viewport { Viewport }

pub var outlook = Viewport()

var pointers = gestures.Pointers()

pub fn resize(width: F64, height: F64) { @outlook.resize(width, height) }

pub fn zoom_by(scale: F64) { @outlook.zoom_by(scale) }

pub fn press(event: PointerEvent) { @pointers.press(event) }

pub fn move(event: PointerEvent) {
  if @pointers.move(event) is some(motion) { @outlook.follow(motion) }
}

pub fn lift(event: PointerEvent) { @pointers.lift(event) }

pub fn cancel(event: PointerEvent) { @pointers.cancel(event) }

pub fn turn_wheel(event: PointerEvent) {
  @outlook.follow(gestures.wheel(event, always_zooms: true))
}
