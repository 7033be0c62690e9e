const field = land.whole_plain
const place = Vec2 { x: 30, y: 70 }

fn Hollows.depth_at(self, x: Int, y: Int) -> Size {
  @depths[field.plot_at(x, y) else panic("it's on the plain")]
}

test "a hollow is a crescent whose horns point uphill" {
  var hollows = Hollows(field.size())
  _ = hollows.dig(field, place)
  expect hollows.depth_at(30, 71) == depth_when_dug
  expect hollows.depth_at(30, 68) == 0 and hollows.depth_at(30, 74) == 0
  expect [24, 25, 26].any(x => hollows.depth_at(x, 68) > 0)
    and [33, 34, 35].any(x => hollows.depth_at(x, 68) > 0)
}

test "a hollow isn't dug near a deep one, but replaces one that has mostly silted up" {
  var hollows = Hollows(field.size())
  _ = hollows.dig(field, place)
  for _ in 0..1499 { hollows.silt_up() }
  expect hollows.dig(field, place + vec2(0, 8)) == []
  expect hollows.dig(field, place + vec2(0, 1)) == []

  hollows.silt_up()
  plots = hollows.dig(field, place + vec2(0, 1))
  expect hollows.all.size == 1 and hollows.depths.count(depth => depth > 0) == plots.size > 20
}

test "a hollow has gone after 3000 days" {
  var hollows = Hollows(field.size())
  _ = hollows.dig(field, place)
  for _ in 0..2999 { hollows.silt_up() }
  expect hollows.all.size == 1

  hollows.silt_up()
  expect hollows.all == [] and hollows.depths.sum() == 0
}

test "nothing is dug off the plain" {
  var hollows = Hollows(field.size())
  expect hollows.dig(field, vec2(-40, 900)) == [] and hollows.all == []
}

// Where the land curves, two hollows that are side by side may share a plot at their horns.
test "replacing a hollow leaves all of the one beside it" {
  var hollows = Hollows(field.size())
  first = hollows.dig(field, vec2(26, 13))
  for _ in 0..1500 { hollows.silt_up() }
  beside = hollows.dig(field, vec2(37.6, 13))
  expect beside.any(plot => first.has(plot)) and hollows.all.size == 2

  expect hollows.dig(field, vec2(24, 13)) != []
  expect beside.all(plot => hollows.depths[plot] == depth_when_dug)
}

test "an old hollow is replaced just when a dig is within 11.55 plots and shares one with it" {
  corner = Grid { columns: 48, rows: 32 }
  center = vec2(26, 13)
  var silted = Hollows(corner.size())
  first = silted.dig(corner, center)
  for _ in 0..1500 { silted.silt_up() }

  for plot in land.plots_within(corner, center, 13) {
    site = land.center_of(corner, plot)
    var hollows = copy silted
    dug = hollows.dig(corner, site)
    is_replaced = (site - center).length() < 11.55 and dug.any(shared => first.has(shared))
    expect hollows.all[..hollows.all.size - 1] == if is_replaced { [] } else { silted.all }
    for kept in first.filter(old_plot => not dug.has(old_plot)) {
      expect hollows.depths[kept] == if is_replaced { 0 } else { 150 * millimeter }
    }
  }
}

// These places are on the curve of the shelf, where hollows crowd, touch or just miss each other.
type Site = Int where 0 <= it < 4
const sites: [F32; 4] = [24, 26, 37.6, 40]

type Step = dig(Site) | wait_four_years
type Steps = List<Step> where it.size <= 12

test "each plot is as deep as the deepest hollow that's drawn over it" (steps: Steps) {
  corner = Grid { columns: 48, rows: 20 }
  var hollows = Hollows(corner.size())
  for step in steps {
    match step {
      :dig(site) => _ = hollows.dig(corner, vec2(sites[site], 13))
      :wait_four_years => for _ in 0..1500 { hollows.silt_up() }
    }

    drawn = hollows.all.map(hollow => (hollow.plots(corner), hollow.depth))
    for plot, depth in hollows.depths {
      over = drawn.filter(((plots, _)) => plots.has(plot)).map(((_, deep)) => deep)
      expect depth == (over.max() else 0)
    }
  }
}
