// The part of the plain that the canvas shows.
import shading { Camera2d, Vec2, vec2 }
import extra/gestures { Motion }
import extra/zoomable/zoom { Extent, Zoom }
import ./fields { plain_size }

// The closest view is this many times closer than one that just fills the canvas.
const closest = 6.0

// Two scales, or two pixels, that are nearer than this differ only by rounding.
const rounding = 1e-6

// `width` and `height` are the canvas's, in CSS pixels. At a scale of 1 the whole plain just fits
// in it, between margins.
pub type Viewport { zoom: Zoom, pub readonly width: F64, pub readonly height: F64 }

// It opens with the plain filling the canvas, whatever size that turns out to be.
pub fn Viewport.new() -> Viewport {
  Viewport { zoom: Zoom(scale: filling_scale(1.0, 1.0)), width: 1.0, height: 1.0 }
}

// The least scale at which a canvas has no margins.
fn filling_scale(width: F64, height: F64) -> F64 {
  size = plain_size.to_f64()
  (across, down) = (max(width, 1.0) / size.x, max(height, 1.0) / size.y)
  max(across, down) / min(across, down)
}

fn Viewport.closest_scale(self) -> F64 { closest * filling_scale(@width, @height) }

pub fn Viewport.can_zoom_in(self) -> Bool { @zoom.scale < @closest_scale() - rounding }

pub fn Viewport.can_zoom_out(self) -> Bool { @zoom.scale > 1.0 + rounding }

// A view that shows all goes on doing so. Any other stays as close as it was, compared with one
// that fills the canvas.
pub fn Viewport.resize(edit self, width: F64, height: F64) {
  growth = filling_scale(width, height) / filling_scale(@width, @height)
  scale = if @can_zoom_out() { @zoom.scale * growth } else { 1.0 }
  self = Viewport { zoom: Zoom(scale: scale, x: @zoom.x, y: @zoom.y), width, height }

  // This pulls the view back, if its new shape would show past the edge of the plain.
  @zoom_by(1.0)
}

pub fn Viewport.follow(edit self, motion: Motion) {
  (across, down) = @extents()
  @zoom.follow(motion, across, down, @closest_scale())
}

pub fn Viewport.zoom_by(edit self, scale: F64) {
  @follow(Motion { x: @width / 2.0, y: @height / 2.0, scale })
}

// The place on the plain that's shown at a pixel. There's none in a margin, or off the canvas,
// where a drag may go.
pub fn Viewport.place_at(self, x: F64, y: F64) -> Vec2? {
  spec margins = @margins()
  claim if result is not none { 0.0 <= x <= @width and 0.0 <= y <= @height }
  claim (result is not none)
    == (margins.0 <= x <= @width - margins.0 and margins.1 <= y <= @height - margins.1)

  (side, top) = @margins()
  if side <= x <= @width - side and top <= y <= @height - top { @to_plots(x, y) } else { none }
}

// The nearest pixel to this one that shows the plain.
pub fn Viewport.kept_on_plain(self, x: F64, y: F64) -> (F64, F64) {
  (side, top) = @margins()
  (max(side, min(x, @width - side)), max(top, min(y, @height - top)))
}

// The pixels on each side of the plain, and those above and below it.
fn Viewport.margins(self) -> (F64, F64) {
  (across, down) = @extents()
  (margin(across, @zoom.scale), margin(down, @zoom.scale))
}

fn margin(extent: Extent, scale: F64) -> F64 {
  spare = extent.frame - extent.picture * scale
  if spare > rounding { spare / 2.0 } else { 0.0 }
}

fn Viewport.to_plots(self, x: F64, y: F64) -> Vec2 {
  (across, down) = @extents()
  plain_size * vec2(
    F32(zoom.point_at(x, @zoom.x, @zoom.scale, across)),
    F32(zoom.point_at(y, @zoom.y, @zoom.scale, down)),
  )
}

pub fn Viewport.camera(self) -> Camera2d {
  top_left = @to_plots(0.0, 0.0)
  Camera2d { top_left, size: @to_plots(max(@width, 1.0), max(@height, 1.0)) - top_left }
}

fn Viewport.extents(self) -> (Extent, Extent) {
  size = plain_size.to_f64()
  pixels = size * min(@width / size.x, @height / size.y)
  (Extent(@width, pixels.x), Extent(@height, pixels.y))
}
