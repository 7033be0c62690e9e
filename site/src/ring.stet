// Where the tool's ring is. A mouse or the arrows put it there, since a finger can't hover.
import shading { Vec2 }
import ./navigation

type Placed = by_mouse(F64, F64) | by_arrows(F64, F64)
var placed: Placed? = none

// The arrows' ring stays on the plain, even if a margin opens under it.
pub live pixel: (F64, F64)? = match @placed {
  some(:by_mouse(x, y)) => (x, y)
  some(:by_arrows(x, y)) => navigation.viewport.kept_on_plain(x, y)
  none => none
}

pub live place: Vec2? = if @pixel is some((x, y)) {
  navigation.viewport.place_at(x, y)
} else {
  none
}

pub fn follow_mouse(x: F64, y: F64) { @placed = :by_mouse(x, y) }

// It starts in the middle.
pub fn nudge(dx: F64, dy: F64) {
  (x, y) = @pixel else (navigation.viewport.width / 2.0, navigation.viewport.height / 2.0)
  @placed = :by_arrows(x + dx, y + dy)
}

pub fn hide() { @placed = none }
