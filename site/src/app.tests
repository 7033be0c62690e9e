import shading { vec2 }
import test_tabs { TestColor, css, open_tab, role, wait }
import ./helpers {
  color_of, colors_along, every_place_where, is_earth, is_green, is_water, look, open_page,
  pass_days, places_where, use_tool,
}

with test_tabs

fn is_straw(color: TestColor) -> Bool {
  color.r > color.g > color.r * 86 / 100 and color.g > color.b + 40
}

test "the picture is green where the world has grass, and earth where it has none" {
  set_time_limit(15m)
  tab = open_page()
  look(tab)
  grassy = places_where(here => here.grass > 3).map(at => color_of(tab, at))
  expect grassy.count(is_green) >= 18

  // The tufts are brighter than the thatch under them.
  expect grassy.count(color => color.g > 105) >= 10
  expect places_where(here => here.grass == 0).count(at => is_earth(color_of(tab, at))) >= 18
  expect not tab.is_visible(css(".notice"))
}

test "a browser that has no GPU is told so" {
  set_time_limit(15m)
  tab = open_tab("/")
  wait(100ms)
  expect tab.texts(role(:alert)) == ["This page needs a browser that has WebGPU."]
}

test "runoff glints on the bare ground above a band" {
  set_time_limit(15m)
  tab = open_page()
  wait(1s)
  look(tab)
  expect colors_along(tab, vec2(20, 32)).count(is_water) >= 3
}

test "with no rain the grass turns to straw, and the runoff stops" {
  set_time_limit(15m)
  tab = open_page()
  tab.type("Rainfall", "0")
  pass_days(tab, 420)
  look(tab)
  expect places_where(here => here.grass > 3).count(at => is_green(color_of(tab, at))) == 0
  expect colors_along(tab, vec2(20, 32)).count(is_water) == 0
  expect colors_along(tab, vec2(10, 68)).count(is_straw) >= 5

  // The last green plot has only just gone, and the page's words follow ten times a second.
  wait(100ms)
  expect tab.has_text(css(".notice"), "The grass has gone")
}

test "the wheel zooms in on the place under the pointer" {
  set_time_limit(15m)
  tab = open_page()
  tab.point_at(css("canvas"), 420.0, 280.0)
  for _ in 0..12 { tab.scroll_by(css("canvas"), 0.0, -400.0) }
  expect tab.is_disabled("Zoom in")
  look(tab)

  // It's now six times closer, so each of these places is six times as far from the middle.
  middle = vec2(84, 56)
  near = every_place_where(here => here.grass > 3).filter(at => (at - middle).length() < 7)
  pixels = near.map(at => (vec2(420, 280) + (at - middle) * 5 * 6).to_f64())
  expect pixels.count(at => is_green(tab.color_at(css("canvas"), at.x, at.y))) * 10 > near.size * 8
}

test "a hollow is still there after the GPU has been lost and found" {
  set_time_limit(15m)
  tab = open_page()
  use_tool(tab, "Dig", vec2(14, 33))
  wait(300ms)
  tab.lose_gpu(missing_for: 1s)
  wait(2100ms)
  look(tab)
  expect is_water(color_of(tab, vec2(14, 34.2)))
}

test "the student is told to wait for just as long as the GPU is away, each time that it goes" {
  set_time_limit(15m)
  tab = open_page()
  tab.click("Pause")
  tab.set_frame_rate(4)
  for seconds in [1, 7, 3] {
    tab.lose_gpu(missing_for: 1s * seconds)
    for _ in 0..seconds * 2 {
      wait(500ms)
      expect tab.texts(role(:alert))
        == ["The browser has taken its GPU away. Your plain will carry on when that's back."]
    }

    wait(2s)
    expect tab.texts(role(:alert)) == []
  }
}

test "no button drops the keyboard's focus when it's pressed, and pressed again" {
  set_time_limit(15m)
  tab = open_page(is_paused: true)
  tab.set_frame_rate(10)
  tab.focus(css("canvas"))
  focused = css("button:focus")
  var tried = Set<Text>()
  for _ in 0..40 {
    tab.press("tab")
    if tab.count(focused) == 0 { continue }
    name = tab.name_of(focused)

    // "Stop counting" hands the focus back, so Tab comes to it twice.
    if tried.has(name) { continue }
    tried.add(name)
    for _ in 0..3 {
      tab.press("enter")
      wait(100ms)
      expect (name, tab.count(focused)) == (name, 1)
    }

    if name == "Keyboard shortcuts" { return }
  }

  panic("Tab never reached the last button")
}
