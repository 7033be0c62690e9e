test "the tufts reach every part of the plain" {
  squares = Set.of(
    new()
      .items()
      .map(tuft => ((tuft.at.x / 4).to_int_clamped(0, 41), (tuft.at.y / 4).to_int_clamped(0, 27)))
  )
  expect squares.size == 42 * 28
}
