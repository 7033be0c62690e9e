// When the student is told that a dig was refused. A click, a tap or Enter is told, and a drag
// isn't.
//
// A mouse gives its order as it goes down, before anyone knows whether it will be dragged, and the
// world may obey before or after it lifts. So a click that gave an order queues `:end_of_click`
// behind it, and the student is told if that follows a dig that was refused.
import ./controls { Input }
import ./study { Study }

pub const words = "Too close to a fresh hollow."

pub live is_being_told = tell.running

pub type Listener { was_refused: Bool = false }

pub fn Listener.new() -> Listener { Listener {} }

// This has to hear an input before the world does, since a dig that's made is too close to itself.
pub fn Listener.hear(edit self, input: Input, study: Study) {
  if input is :order(order) { @was_refused = study.is_too_close(order) }
  if input is :end_of_click and @was_refused { tell() }
}

action tell() {
  restart if running

  await sleep(3s)
}
