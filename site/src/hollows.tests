const field = land.whole_plain
const place = Vec2 { x: 30, y: 70 }

fn Hollows.depth_at(self, x: Int, y: Int) -> Size {
  @depths[field.plot_at(x, y) else panic("it's on the plain")]
}

test "a hollow is a crescent whose horns point uphill" {
  var hollows = Hollows(field.size())
  _ = hollows.dig(field, place)
  expect hollows.depth_at(30, 71) == depth_when_dug
  expect hollows.depth_at(30, 68) == 0 and hollows.depth_at(30, 74) == 0
  expect [24, 25, 26].any(x => hollows.depth_at(x, 68) > 0)
    and [33, 34, 35].any(x => hollows.depth_at(x, 68) > 0)
}

test "a hollow isn't dug across a deep one, but replaces one that has mostly silted up" {
  var hollows = Hollows(field.size())
  _ = hollows.dig(field, place)
  expect hollows.dig(field, place + vec2(0, 8)) == []

  for _ in 0..1500 { hollows.silt_up() }
  plots = hollows.dig(field, place + vec2(0, 8))
  expect hollows.all.size == 1 and hollows.depths.count(depth => depth > 0) == plots.size > 20
}

test "a hollow has gone after 3000 days" {
  var hollows = Hollows(field.size())
  _ = hollows.dig(field, place)
  for _ in 0..2999 { hollows.silt_up() }
  expect hollows.all.size == 1

  hollows.silt_up()
  expect hollows.all == [] and hollows.depths.sum() == 0
}

test "nothing is dug off the plain" {
  var hollows = Hollows(field.size())
  expect hollows.dig(field, vec2(-40, 900)) == [] and hollows.all == []
}

// Where the land curves, two hollows that are side by side may share a plot at their horns.
test "replacing a hollow leaves all of the one beside it" {
  var hollows = Hollows(field.size())
  first = hollows.dig(field, vec2(26, 13))
  for _ in 0..1500 { hollows.silt_up() }
  beside = hollows.dig(field, vec2(37.6, 13))
  expect beside.any(plot => first.has(plot))

  expect hollows.dig(field, vec2(24, 13)) != []
  expect beside.all(plot => hollows.depths[plot] == depth_when_dug)
}
