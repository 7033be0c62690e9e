fn is_near(a: Vec2, b: Vec2) -> Bool { (a - b).length() < 0.01 }

fn sized(width: F64, height: F64) -> Viewport {
  var viewport = Viewport()
  viewport.resize(width, height)
  viewport
}

test "a square canvas shows the middle of the plain, from top to bottom" {
  camera = sized(500.0, 500.0).camera()
  expect is_near(camera.top_left, vec2(28, 0)) and is_near(camera.size, vec2(112, 112))
}

test "zooming keeps the same place under the pointer" {
  var viewport = sized(840.0, 560.0)
  viewport.follow(Motion { x: 100.0, y: 400.0, scale: 4.0 })
  expect viewport.place_at(100.0, 400.0) is some(place) and is_near(place, vec2(20, 80))
  expect is_near(viewport.camera().size, vec2(42, 28))
}

test "a wider window doesn't show past the edge of the plain" {
  var viewport = sized(500.0, 500.0)
  viewport.follow(Motion { x: 0.0, y: 0.0, dx: 9999.0 })
  viewport.resize(840.0, 560.0)
  expect is_near(viewport.camera().top_left, Vec2.zero())
}

type Pixels = Int where 100 <= it <= 4000
type Percent = Int where 0 <= it <= 300

type Step =
  | resize(width: Pixels, height: Pixels)
  | pinch(x: Pixels, y: Pixels, scale: Percent)
  | drag(dx: i16, dy: i16)

type Steps = List<Step> where it.size <= 10

fn Viewport.take_step(edit self, step: Step) {
  match step {
    :resize(width, height) => @resize(F64(width), F64(height))
    :pinch(x, y, scale) => @follow(Motion { x: F64(x), y: F64(y), scale: F64(scale) / 100.0 })
    :drag(dx, dy) => @follow(Motion { x: 0.0, y: 0.0, dx: F64(dx), dy: F64(dy) })
  }
}

// Whether the whole plain is in the middle of the canvas, unstretched and as large as will fit.
fn Viewport.fits_plain(self) -> Bool {
  pixels_to_a_plot = min(@width / 168.0, @height / 112.0)
  size = vec2(F32(@width / pixels_to_a_plot), F32(@height / pixels_to_a_plot))
  is_near(@camera().size, size) and is_near(@camera().top_left + size / 2, vec2(84, 56))
}

test "from any view, zooming all the way out fits the plain, and only zooming in undoes that" (
  width: Pixels,
  height: Pixels,
  before: Steps,
  after: Steps,
) {
  var viewport = sized(F64(width), F64(height))
  for step in before { viewport.take_step(step) }
  if each(true, false) {
    viewport.zoom_by(0.0)
  } else {
    for _ in 0..30 { viewport.follow(Motion { x: 10.0, y: 10.0, scale: 0.8 }) }
  }

  expect viewport.fits_plain()
  for step in after {
    if step is :pinch(_, _, scale) and scale > 100 { continue }
    viewport.take_step(step)
    expect viewport.fits_plain()
  }
}

test "the opening and the closest view go by the canvas that's filled, through any resize" (
  width: Pixels,
  height: Pixels,
  new_width: Pixels,
  new_height: Pixels,
) {
  var opening = sized(F64(width), F64(height)), close = sized(F64(width), F64(height))
  close.zoom_by(1000.0)
  for (x, y) in [(F64(width), F64(height)), (F64(new_width), F64(new_height))] {
    showed_all = opening.fits_plain()
    opening.resize(x, y)
    close.resize(x, y)
    filling = vec2(F32(x), F32(y)) / F32(max(x / 168.0, y / 112.0))
    expect if showed_all { opening.fits_plain() } else { is_near(opening.camera().size, filling) }
    expect is_near(close.camera().size, filling / 6) and not close.can_zoom_in()
    expect close.place_at(0.0, 0.0) is not none and close.place_at(x, y) is not none
  }
}

test "a pixel has a place just if the plain is drawn there, and the arrows can't leave those" (
  width: Pixels,
  height: Pixels,
  steps: Steps,
) {
  var viewport = sized(F64(width), F64(height))
  for step in steps {
    viewport.take_step(step)
    expect viewport.can_zoom_out() != viewport.fits_plain()

    camera = viewport.camera()
    for k in 0..13 * 13 {
      share = vec2(F32(k % 13 - 1), F32(k / 13 - 1)) / 10
      (x, y) = (F64(share.x) * viewport.width, F64(share.y) * viewport.height)
      drawn = camera.top_left + camera.size * share
      inside = min(min(drawn.x, 168 - drawn.x), min(drawn.y, 112 - drawn.y))
      if viewport.place_at(x, y) is some(place) {
        expect is_near(place, drawn) and inside > -0.01
      } else {
        expect inside < 0.01 or not (0 <= share.x <= 1 and 0 <= share.y <= 1)
      }

      (ring_x, ring_y) = viewport.kept_on_plain(x, y)
      expect viewport.place_at(ring_x, ring_y) is not none
    }
  }
}

test "a phone that shows all has a margin above the plain, and its places below that" {
  var viewport = sized(390.0, 490.0)
  viewport.zoom_by(0.0)
  expect viewport.place_at(195.0, 115.0 - 10.0) is none
  expect viewport.place_at(195.0, 115.0 + 65.0) is some(place) and is_near(place, vec2(84, 28))
}

test "zooming in and back out again shows all, whatever the rounding" (scale: Percent) {
  var viewport = sized(390.0, 490.0)
  for factor in [0.0, 1.0 + F64(scale) / 100.0, 1.0 / (1.0 + F64(scale) / 100.0)] {
    viewport.zoom_by(factor)
  }

  expect not viewport.can_zoom_out()
}
