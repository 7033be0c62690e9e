test "a glint runs down the slope, and on level ground it runs toward shallower water" {
  expect current(vec2(60, 60), 1, Vec2.zero()).y > 0.1
  expect current(vec2(60, 60), 0, vec2(0.2, 0)).x < -0.1
}
