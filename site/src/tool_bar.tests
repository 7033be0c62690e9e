import shading { Vec2, vec2 }
import test_tabs { BrowserTab, css, wait }
import ./helpers {
  Hand, color_of, look, on_canvas, open_page, order, pass_days, point_at, use_tool,
}

with test_tabs

const usual = "Click or drag to dig hollows. They catch runoff until they silt up."
const too_close = "Too close to a fresh hollow."

// The line over the tools, once the world has had a frame to obey.
fn hint(tab: BrowserTab) -> Text {
  wait(50ms)
  tab.texts(css(".hint"))[0]
}

fn drag(tab: BrowserTab, from: Vec2, to: Vec2) {
  point_at(tab, from)
  tab.pointer_down()
  expect hint(tab) == usual
  point_at(tab, to)
  expect hint(tab) == usual
  tab.pointer_up()
}

test "a click that's too close to a fresh hollow is told so for three seconds, but a drag isn't" {
  set_time_limit(15m)
  tab = open_page()
  tab.click("Pause")
  look(tab)
  bottoms = [vec2(30, 71.2), vec2(30, 79.2), vec2(30, 83.2), vec2(36, 83.2)]
  undug = bottoms.map(at => color_of(tab, at))

  use_tool(tab, "Dig", vec2(30, 70))
  use_tool(tab, "Dig", vec2(30, 78))
  expect hint(tab) == too_close
  wait(2850ms)
  expect hint(tab) == too_close
  wait(50ms)
  expect hint(tab) == usual

  drag(tab, vec2(30, 82), vec2(36, 82))
  expect hint(tab) == usual

  // This one is refused from its very start.
  drag(tab, vec2(30, 78), vec2(33, 78))
  expect hint(tab) == usual

  tab.hover("Dig")
  look(tab)
  expect List.filled_by(4, k => color_of(tab, bottoms[k]) != undug[k]) == [true, false, true, false]
}

type Way = slow_click | tap | enter

// Uses the tool in the middle of the plain.
fn Way.use_on(self, tab: BrowserTab) {
  center = on_canvas(tab, vec2(84, 56))
  match self {
    :slow_click => Hand.mouse.press(tab, center, hold: 100ms)
    :tap => Hand.finger.press(tab, center)
    :enter => {
      tab.focus("Pause")
      for key in ["shift+tab", "enter"] { tab.press(key) }
    }
  }
}

test "a click, a tap or Enter is only told when it's refused, and each refusal gets its full time" {
  set_time_limit(15m)
  way = each(Way.slow_click, :tap, :enter)
  tab = open_page()
  tab.set_frame_rate(25)
  tab.click("Pause")
  tab.click("Dig")
  way.use_on(tab)
  expect hint(tab) == usual

  for _ in 0..2 {
    way.use_on(tab)
    expect hint(tab) == too_close
    wait(2s)
    expect hint(tab) == too_close
  }

  wait(1s)
  tab.click("Sow")
  way.use_on(tab)
  expect hint(tab) == Tool.sow.hint
}

test "a click in a margin or on Control isn't told that an earlier dig was too close" {
  set_time_limit(15m)
  tab = open_page(width: 390, height: 844, is_paused: true)
  tab.set_frame_rate(25)
  for button in ["Show all", "Dig"] { tab.click(button) }
  for _ in 0..2 { Hand.mouse.press(tab, (195.0, 180.0)) }
  expect hint(tab) == too_close

  wait(4s)
  Hand.mouse.press(tab, (195.0, 105.0))
  expect hint(tab) == usual

  tab.click("Start an experiment")
  wait(50ms)
  tab.click("Control")
  Hand.mouse.press(tab, (195.0, 180.0))
  tab.click("Mine")
  expect hint(tab) == usual

  Hand.mouse.press(tab, (195.0, 180.0))
  expect hint(tab) == too_close
}

test "a dig that's refused while a notice has the line's place is told once there's room" {
  set_time_limit(15m)
  tab = open_page(is_paused: true, has_touch_screen: true)
  tab.type("Rainfall", "0")
  pass_days(tab, 480)
  tab.click("Pause")
  tab.resize(360, 320)
  order(tab, "Dig")
  for _ in 0..2 { Hand.finger.press(tab, (100.0, 75.0)) }
  wait(50ms)
  expect tab.has_text(css(".notice"), "Sow") and not tab.is_visible(css(".hint"))
  tab.resize(390, 664)
  expect tab.has_text(css(".notice"), "Sow") and hint(tab) == too_close
}
