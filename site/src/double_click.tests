import shading { vec2 }
import test_tabs { BrowserTab, css, wait }
import ./helpers {
  Hand, experiment_figures, middle, on_canvas, open_page, order, play_until, wait_for_frame,
}

with test_tabs

// An experiment on its first day, in a window of 1280 by 800 that shows the whole plain.
fn open_experiment(tool: Str) -> BrowserTab {
  tab = open_page(width: 1280, height: 800, is_paused: true)
  for button in ["Show all", tool, "Start an experiment"] { order(tab, button) }
  tab
}

fn double_click(tab: BrowserTab, button: Str) {
  tab.hover(button)
  for _ in 0..2 {
    tab.pointer_down()
    tab.pointer_up()
    wait(150ms)
  }
}

fn answer_on_day_ten(tool: Str, answer: Str) -> BrowserTab {
  tab = open_experiment(tool)
  play_until(tab, 10)
  tab.click("End the experiment")
  double_click(tab, answer)
  tab
}

test "a double click on Go back leaves the true start" {
  set_time_limit(15m)
  tab = answer_on_day_ten(each("Dig", "Graze"), "Go back to the start")
  order(tab, "Start an experiment")
  expect experiment_figures(tab)[1] == "40.7%"
  play_until(tab, 200)
  expect experiment_figures(tab)[1] == "40.6%"
}

test "a double click on Cancel doesn't call the goats" {
  set_time_limit(15m)
  tab = answer_on_day_ten("Graze", "Cancel")
  play_until(tab, 200)
  expect experiment_figures(tab)[3..] == ["0", "0"]
}

test "a double click on Keep my plain doesn't call the goats" {
  set_time_limit(15m)
  tab = answer_on_day_ten("Graze", "Keep my plain")
  order(tab, "Start an experiment")
  play_until(tab, 200)
  expect experiment_figures(tab)[1] == "40.5%"
}

test "a double click on Close digs nothing, and a click a second later does" {
  set_time_limit(15m)
  tab = open_experiment("Dig")
  tab.click("Keyboard shortcuts")
  double_click(tab, "Close")
  expect experiment_figures(tab)[4] == "0"

  wait(1s)
  Hand.mouse.press(tab, on_canvas(tab, vec2(84, 28)))
  wait_for_frame()
  expect experiment_figures(tab)[4] == "24"
}

// Presses a point of the window, whatever is there, and drags this far to the right.
fn press_window(tab: BrowserTab, hand: Hand, x: F64, y: F64, drag: F64? = none) {
  top = if tab.is_visible(css("dialog")) { css("dialog") } else { css("main") }
  corner = tab.bounding_box(top)
  (across, down) = (x - corner.x, y - corner.y)
  hand.press(tab, (across, down), on: top, drag_to: drag.map(pixels => (across + pixels, down)))
}

// The middles of the dialog's buttons, and of all that's in the window beside the dialog.
fn places_that_close(tab: BrowserTab) -> List<(F64, F64)> {
  (page, dialog) = (tab.bounding_box(css("main")), tab.bounding_box(css("dialog")))
  behind = tab.bounding_boxes(css("input, button:not(dialog *), .hint"))
    .filter(box => box.y >= 0.0 and middle(box).1 < page.height and not box.overlaps(dialog))
  (tab.bounding_boxes(css("dialog button")) + behind).map(middle)
}

fn open_dialog(tab: BrowserTab, opener: Str) {
  if tab.is_visible("Start an experiment") { tab.press_in("Start an experiment", "enter") }
  wait(600ms)
  tab.press_in(opener, "enter")
}

test "wherever a press closes a dialog, a second one straight after it changes nothing" {
  set_time_limit(15m)
  hand = each(Hand.mouse, :finger)
  (opener, width, height) =
    each(("Keyboard shortcuts", 1280, 800), ("End the experiment", 667, 331))
  tab = open_page(width: width, height: height, is_paused: true)
  tab.set_frame_rate(5)
  tab.click("Dig")
  open_dialog(tab, opener)
  for k, (x, y) in places_that_close(tab) {
    press_window(tab, hand, x, y)
    wait(200ms)
    after_one = (tab.screen(), tab.texts(css(":focus")))
    expect not tab.is_visible(css("dialog"))

    // A hand is never quite still, and some of these slip as they lift.
    press_window(tab, hand, x + 2.0, y - 2.0, drag: if k % 3 == 2 { 12.0 } else { none })
    wait(200ms)
    expect (tab.screen(), tab.texts(css(":focus"))) == after_one
    open_dialog(tab, opener)
  }
}

test "a press is a separate one if it's over half a second later, or over 40 pixels away" {
  set_time_limit(15m)
  hand = each(Hand.mouse, :finger)
  tab = open_experiment("Dig")
  tab.set_frame_rate(10)
  open_dialog(tab, "Keyboard shortcuts")
  (x, y) = middle(tab.bounding_box("Close"))
  for (gap, slip, is_separate) in [
    (490ms, 0.0, false),
    (0ms, 38.0, false),
    (510ms, 0.0, true),
    (0ms, -42.0, true),
  ] {
    press_window(tab, hand, x, y)
    wait(gap)
    press_window(tab, hand, x + slip, y)
    wait(200ms)
    expect (experiment_figures(tab)[4] != "0") == is_separate
    tab.press_in("End the experiment", "enter")
    tab.press_in("Go back to the start", "enter")
    wait(200ms)
    open_dialog(tab, "Keyboard shortcuts")
  }
}

test "a second press that slides along a slider doesn't move it" {
  set_time_limit(15m)
  hand = each(Hand.mouse, :finger)
  tab = open_page(is_paused: true)
  tab.set_frame_rate(10)
  (x, y) = middle(tab.bounding_box("Rainfall"))
  tab.press("?")
  press_window(tab, hand, x, y)
  press_window(tab, hand, x, y, drag: 80.0)
  wait(600ms)
  expect tab.value("Rainfall") == "640"

  press_window(tab, hand, x, y, drag: 80.0)
  expect tab.value("Rainfall") != "640"
}
