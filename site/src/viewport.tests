fn is_near(a: Vec2, b: Vec2) -> Bool { (a - b).length() < 0.01 }

fn sized(width: F64, height: F64) -> Viewport {
  var viewport = Viewport()
  viewport.resize(width, height)
  viewport
}

test "a square canvas shows the middle of the plain, from top to bottom" {
  camera = sized(500.0, 500.0).camera()
  expect is_near(camera.top_left, vec2(28, 0)) and is_near(camera.size, vec2(112, 112))
}

test "zooming keeps the same place under the pointer" {
  var viewport = sized(840.0, 560.0)
  viewport.follow(Motion { x: 100.0, y: 400.0, scale: 4.0 })
  expect viewport.place_at(100.0, 400.0) is some(place) and is_near(place, vec2(20, 80))
  expect is_near(viewport.camera().size, vec2(42, 28))
}

test "a wider window doesn't show past the edge of the plain" {
  var viewport = sized(500.0, 500.0)
  viewport.follow(Motion { x: 0.0, y: 0.0, dx: 9999.0 })
  viewport.resize(840.0, 560.0)
  expect is_near(viewport.camera().top_left, Vec2.zero())
}
