// The student's view of the plain, and what moves it.
import browser
import extra/gestures { Motion }
import ./viewport { Viewport }

pub var viewport = Viewport()

pub fn resize(width: F64, height: F64) { @viewport.resize(width, height) }

pub fn follow(motion: Motion) { @viewport.follow(motion) }

pub fn zoom_by(scale: F64) { @viewport.zoom_by(scale) }

pub fn turn_wheel(event: PointerEvent) { follow(gestures.wheel(event, always_zooms: true)) }
