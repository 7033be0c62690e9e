// Whether two fingers are down over the plain. Its buttons count too, which the canvas never hears
// of, so this listens to the whole stage.
import browser

var fingers = Set<Int>()

// A pinch lasts until all of its fingers have gone.
pub var is_under_way = false

pub fn add_finger(event: PointerEvent) {
  if not event.touch { return }

  // A finger that lifts from a button that has gone may not be heard, so a lone one starts afresh.
  is_alone = browser.event_of(event.handle)?.as<browser.PointerEvent>()?.is_primary == true
  if is_alone { @fingers.clear() }
  @fingers.add(event.id)
  @is_under_way = @fingers.size > 1
}

pub fn remove_finger(event: PointerEvent) {
  @fingers.swap_remove(event.id)
  if @fingers.is_empty() { @is_under_way = false }
}
