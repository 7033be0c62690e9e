fn is_near(a: Vec2, b: Vec2) -> Bool { (a - b).length() < 0.01 }

fn sized(width: F64, height: F64) -> Viewport {
  var viewport = Viewport()
  viewport.resize(width, height)
  viewport
}

test "a square canvas shows the middle of the plain, from top to bottom" {
  camera = sized(500.0, 500.0).camera()
  expect is_near(camera.top_left, vec2(28, 0)) and is_near(camera.size, vec2(112, 112))
}

test "zooming keeps the same place under the pointer" {
  var viewport = sized(840.0, 560.0)
  viewport.follow(Motion { x: 100.0, y: 400.0, scale: 4.0 })
  expect viewport.place_at(100.0, 400.0) is some(place) and is_near(place, vec2(20, 80))
  expect is_near(viewport.camera().size, vec2(42, 28))
}

test "a wider window doesn't show past the edge of the plain" {
  var viewport = sized(500.0, 500.0)
  viewport.follow(Motion { x: 0.0, y: 0.0, dx: 9999.0 })
  viewport.resize(840.0, 560.0)
  expect is_near(viewport.camera().top_left, Vec2.zero())
}

type Pixels = Int where 100 <= it <= 4000
type Percent = Int where 0 <= it <= 300

type Step =
  | resize(width: Pixels, height: Pixels)
  | pinch(x: Pixels, y: Pixels, scale: Percent)
  | drag(dx: i16, dy: i16)

type Steps = List<Step> where it.size <= 10

fn Viewport.take_step(edit self, step: Step) {
  match step {
    :resize(width, height) => @resize(F64(width), F64(height))
    :pinch(x, y, scale) => @follow(Motion { x: F64(x), y: F64(y), scale: F64(scale) / 100.0 })
    :drag(dx, dy) => @follow(Motion { x: 0.0, y: 0.0, dx: F64(dx), dy: F64(dy) })
  }
}

// Whether the whole plain is in the middle of the canvas, unstretched and as large as will fit.
fn Viewport.fits_plain(self) -> Bool {
  pixels_to_a_plot = min(@width / 168.0, @height / 112.0)
  size = vec2(F32(@width / pixels_to_a_plot), F32(@height / pixels_to_a_plot))
  is_near(@camera().size, size) and is_near(@camera().top_left + size / 2, vec2(84, 56))
}

test "from any view, zooming all the way out fits the plain, and only zooming in undoes that" (
  width: Pixels,
  height: Pixels,
  before: Steps,
  after: Steps,
) {
  var viewport = sized(F64(width), F64(height))
  for step in before { viewport.take_step(step) }
  if each(true, false) {
    viewport.zoom_by(0.0)
  } else {
    for _ in 0..30 { viewport.follow(Motion { x: 10.0, y: 10.0, scale: 0.8 }) }
  }

  expect viewport.fits_plain()
  for step in after {
    if step is :pinch(_, _, scale) and scale > 100 { continue }
    viewport.take_step(step)
    expect viewport.fits_plain()
  }
}
