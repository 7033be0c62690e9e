import shading { vec2 }
import test_tabs { BrowserTab, TestColor, css, wait }
import ./helpers {
  Hand, Pixel, colors_along, colors_from, experiment_figures, look, middle, on_canvas, open_page,
  order, pass_days, point_at, wait_for_beat,
}
import ./tools { Tool }

with test_tabs

fn is_seed(color: TestColor) -> Bool { color.r < 160 and color.r > color.g + 20 }

// The top of the slope is bare in the north-east, so seed shows there.
fn seed_near(tab: BrowserTab, x: F32) -> Size {
  [2.2, 3.2, 4.2].sum(y => colors_along(tab, vec2(x - 2, F32(y)), 20).count(is_seed))
}

test "a quick drag sows all along its way, and the mouse has a ring around it" {
  set_time_limit(15m)
  tab = open_page()
  tab.click("Pause")
  tab.click("Sow")
  Hand.mouse.press(tab, on_canvas(tab, vec2(85, 3)), drag_to: on_canvas(tab, vec2(120, 3)))
  point_at(tab, vec2(84, 56))
  look(tab)
  expect seed_near(tab, 110) >= 3 and seed_near(tab, 140) == 0

  is_chalk_on_ring = [55.0, 56.0, 57.0].any(
    y => colors_along(tab, vec2(88, F32(y)), 10).any(color => color.g > 225 and color.b > 215)
  )
  expect is_chalk_on_ring
}

test "a tap sows, but a pinch only zooms" {
  set_time_limit(15m)
  tab = open_page()
  tab.click("Pause")
  tab.click("Sow")
  canvas = css("canvas")
  tab.finger_down(canvas, 540.0, 15.0)
  tab.finger_down(canvas, 500.0, 15.0, finger: 2)
  tab.finger_move(canvas, 460.0, 15.0, finger: 2)
  tab.finger_up(finger: 2)
  tab.finger_move(canvas, 560.0, 15.0)
  tab.finger_up()
  tab.click("Show all")

  Hand.finger.press(tab, on_canvas(tab, vec2(124, 3)))
  look(tab)
  expect seed_near(tab, 124) >= 3 and seed_near(tab, 109) == 0
}

test "a drag that runs off the canvas digs nothing out of sight" {
  set_time_limit(15m)
  tab = open_page()
  tab.click("Pause")
  look(tab)
  (in_view, out_of_view) = (vec2(118, 60), vec2(135, 60))
  (seen, unseen) = (colors_along(tab, in_view, 40), colors_along(tab, out_of_view))

  // The canvas now ends 126 plots from the west, and the notebook is over the rest.
  tab.click("Zoom in")
  tab.click("Dig")
  tab.point_at(css("canvas"), 800.0, 300.0)
  tab.pointer_down()
  tab.point_at(css(".notebook"), 320.0, 300.0)
  tab.pointer_up()
  tab.click("Show all")
  look(tab)
  expect colors_along(tab, in_view, 40) != seen
  expect colors_along(tab, out_of_view) == unseen
}

test "a student who has only a keyboard can sow" {
  set_time_limit(15m)
  tab = open_page()
  for key in ["p", "s", "tab"] { tab.press(key) }
  expect tab.is_focused(css("canvas"))

  // The ring starts in the middle, and stops at the edge of the canvas.
  for _ in 0..25 { tab.press("up") }
  for _ in 0..6 { tab.press("right") }
  for key in ["down", "enter", "tab"] { tab.press(key) }
  look(tab)
  expect seed_near(tab, 109) >= 3 and seed_near(tab, 124) == 0
}

// Takes these steps with a tool during a pause, gives the goats time to come, and returns the row
// of the picture that runs through the pixel at (504, 224).
fn picture_after(tool: Tool, steps: fn(BrowserTab)) -> List<TestColor> {
  wait_for_beat()
  tab = open_page()
  tab.click("Pause")
  tab.click(tool.label)
  steps(tab)
  pass_days(tab, 30)
  tab.click("Pause")
  look(tab)
  row = colors_from(tab, (470.0, 224.0), 70)
  tab.close()
  row
}

test "the keys do just what the mouse does, with every tool" {
  set_time_limit(60m)
  untouched = picture_after(:move, tab => tab.click("Zoom in"))
  for tool in Tool.all {
    by_mouse = picture_after(tool, tab => {
      tab.click("Zoom in")
      Hand.mouse.press(
        tab,
        (504.0, 224.0),
        drag_to: if tool == :move { (420.0, 280.0) } else { none },
      )
    })

    by_keys = picture_after(tool, tab => {
      tab.focus("Pause")
      for key in ["shift+tab", "+"] { tab.press(key) }
      for _ in 0..(if tool == :move { 1 } else { 4 }) {
        for key in ["right", "up"] { tab.press(key) }
      }

      tab.press("enter")
    })

    expect by_mouse != untouched
    expect by_keys == by_mouse
  }
}

// A phone that shows the whole plain in an experiment, where a dig shows as plots that are lost.
fn open_phone_to_dig() -> BrowserTab {
  tab = open_page(width: 390, height: 664, is_paused: true, has_touch_screen: true)
  for button in ["Show all", "Start an experiment", "Dig"] { order(tab, button) }
  tab.set_frame_rate(10)
  tab
}

fn plots_lost(tab: BrowserTab) -> Text {
  wait(100ms)
  experiment_figures(tab)[4]
}

test "a pinch with one finger on Sow digs nothing, and a drag afterward does" {
  set_time_limit(15m)
  tab = open_phone_to_dig()
  stage = css(".stage")
  (x, y) = middle(tab.bounding_box("Sow"))
  for finger in each([1, 2], [2, 1]) {
    tab.finger_down(stage, x, if finger == 1 { y } else { y - 70.0 }, finger: finger)
  }

  tab.finger_move(stage, x, y - 240.0, finger: 2)
  for finger in [1, 2] { tab.finger_up(finger: finger) }
  expect plots_lost(tab) == "0"

  Hand.finger.press(tab, (x, y - 70.0), drag_to: (x, y - 240.0))
  expect plots_lost(tab) == "101"
}

// Finger 1 lands on the plain, and finger 2 on `other`. If they move, so does the one that's left.
fn pinch(tab: BrowserTab, other: Pixel, lands_first: Int, lifts_first: Int, moves: Bool) {
  stage = css(".stage")
  for finger in [lands_first, 3 - lands_first] {
    (x, y) = if finger == 1 { (195.0, 240.0) } else { other }
    tab.finger_down(stage, x, y, finger: finger)
  }

  if moves {
    tab.finger_move(stage, other.0, other.1 + 20.0, finger: 2)
    tab.finger_move(stage, 165.0, 240.0)
  }

  tab.finger_up(finger: lifts_first)
  if moves {
    tab.finger_move(stage, 135.0, 240.0, finger: 3 - lifts_first)
  }

  tab.finger_up(finger: 3 - lifts_first)
}

test "two fingers use no tool, wherever they are over the plain and however they land and lift" {
  set_time_limit(15m)
  tab = open_phone_to_dig()
  for button in ["Soil water", "Difference"] { tab.click(button) }

  // One of each kind of thing. "Show all" is disabled, and the line over the tools lets a finger
  // by.
  things = [
    "Move", "Play", "Control", "Soil water", "Zoom in", "Show all", css(".year"), css(".legend"),
    css(".tints"), css(".hint"),
  ]
  for k, thing in things {
    other = middle(tab.bounding_box(thing))
    for lands_first in [1, 2] {
      pinch(tab, other, lands_first, 1 + k % 2, moves: true)
      pinch(tab, other, lands_first, 2 - k % 2, moves: false)
    }

    expect (thing, plots_lost(tab)) == (thing, "0")
  }

  // Fingers that the browser takes away aren't left in the count.
  for finger in [1, 2] {
    tab.finger_down("Sow", 10.0 * F64(finger), 10.0, finger: finger)
  }

  tab.cancel_touch()
  Hand.finger.press(tab, (195.0, 240.0))
  expect plots_lost(tab) != "0"
}

test "two fingers on the buttons stop the mouse too, and one on the notebook stops nothing" {
  set_time_limit(15m)
  tab = open_phone_to_dig()
  for finger in [1, 2] {
    tab.finger_down("Sow", 10.0 * F64(finger), 10.0, finger: finger)
  }

  Hand.mouse.press(tab, (195.0, 240.0))
  for finger in [1, 2] { tab.finger_up(finger: finger) }
  expect plots_lost(tab) == "0"

  tab.finger_down(css(".notebook"), 5.0, 100.0, finger: 2)
  Hand.finger.press(tab, (195.0, 240.0))
  expect plots_lost(tab) != "0"
}

test "a finger that slides away from a legend that has gone doesn't stop the next one" {
  set_time_limit(15m)
  tab = open_phone_to_dig()
  tab.press("w")
  tab.finger_down(css(".legend"), 20.0, 10.0, finger: 2)
  tab.press("w")
  tab.finger_move(css(".notebook"), 5.0, 50.0, finger: 2)
  tab.finger_up(finger: 2)
  Hand.finger.press(tab, (195.0, 240.0))
  expect plots_lost(tab) != "0"
}
