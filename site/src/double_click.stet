// A double click that closes a dialog does only what a single one does. Its second press would land
// on whatever lay behind the dialog, so it's dropped.
import browser
import page

// A press is the second of a double click if it's within this many milliseconds, and this many
// pixels, of the end of the first. A finger comes down less exactly than a mouse.
const longest_gap = 500.0
const furthest_slip = 40.0

// The end of a press in a dialog, until there has been a separate one.
var first: PointerEvent? = none
var is_dropping = false

// The browser's own controls need nothing more, but a handler for `pointerdown` has to ask this.
pub fn is_second_press(event: PointerEvent) -> Bool {
  lift = @first else return false
  event.time_stamp - lift.time_stamp <= longest_gap
    and (event.client_x - lift.client_x).hypot(event.client_y - lift.client_y) <= furthest_slip
}

pub fn press(event: PointerEvent) {
  @is_dropping = is_second_press(event)
  if @is_dropping { event.prevent_default() } else { @first = none }
}

pub fn lift(event: PointerEvent) {
  if is_dialog_open() { @first = event }
}

fn is_dialog_open() -> Bool { page.exists("dialog[open]") }

// A press leads to these even if it was prevented. Listening for touches holds up scrolling, so it
// lasts no longer than it must. A click that a key made has no `detail`.
task drop_the_rest {
  run while @first is not none

  window.on_touchstart(event => drop(event), capture: true, passive: false)
  window.on_click(event => if event.detail > 0 { drop(event) }, capture: true)
}

// `press` doesn't hear a press in a dialog, so there `is_dropping` is left from an earlier one.
fn drop(event: Event) {
  if not @is_dropping or is_dialog_open() { return }
  event.prevent_default()
  event.stop_propagation()
}
