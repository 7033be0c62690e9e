// The part of the plain that the canvas shows.
import shading { Camera2d, Vec2, vec2 }
import extra/gestures { Motion }
import extra/zoomable/zoom { Extent, Zoom }
import ./fields { plain_size }

pub const closest = 6.0

// `width` and `height` are the canvas's, in CSS pixels. At a scale of 1 the plain just fills it,
// and what doesn't fit is cut off.
pub type Viewport {
  pub readonly zoom: Zoom = Zoom(),
  pub readonly width: F64 = 1.0,
  pub readonly height: F64 = 1.0,
}

pub fn Viewport.new() -> Viewport { Viewport {} }

pub fn Viewport.resize(edit self, width: F64, height: F64) {
  (@width, @height) = (width, height)

  // This pulls the view back, if its new shape would show past the edge of the plain.
  @zoom_by(1.0)
}

pub fn Viewport.follow(edit self, motion: Motion) {
  (across, down) = @extents()
  @zoom.follow(motion, across, down, closest)
}

pub fn Viewport.zoom_by(edit self, scale: F64) {
  @follow(Motion { x: @width / 2.0, y: @height / 2.0, scale })
}

// The place on the plain that's shown at a pixel. There's none off the canvas, where a drag may go.
pub fn Viewport.place_at(self, x: F64, y: F64) -> Vec2? {
  claim (result is not none) == (0.0 <= x <= @width and 0.0 <= y <= @height)

  if 0.0 <= x <= @width and 0.0 <= y <= @height { @to_plots(x, y) } else { none }
}

fn Viewport.to_plots(self, x: F64, y: F64) -> Vec2 {
  (across, down) = @extents()
  plain_size * vec2(
    F32(zoom.point_at(x, @zoom.x, @zoom.scale, across)),
    F32(zoom.point_at(y, @zoom.y, @zoom.scale, down)),
  )
}

pub fn Viewport.camera(self) -> Camera2d {
  top_left = @to_plots(0.0, 0.0)
  Camera2d { top_left, size: @to_plots(max(@width, 1.0), max(@height, 1.0)) - top_left }
}

fn Viewport.extents(self) -> (Extent, Extent) {
  size = plain_size.to_f64()
  pixels = size * max(@width / size.x, @height / size.y)
  (Extent(@width, pixels.x), Extent(@height, pixels.y))
}
