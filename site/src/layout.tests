// All that floats over the plain has to be inside it, and clear of the rest, and nothing on the
// page may spill out sideways. That holds in any window from 360 by 320 up, whatever is showing.
import test_tabs { BrowserTab, css, wait }
import ./helpers { open_page, order, pass_days }

with test_tabs

// A width and a height.
type Window = (Int, Int)

fn every_window(widths: [Int], heights: [Int]) -> List<Window> {
  heights.flat_map(height => widths.map(width => (width, height)))
}

fn phones() -> List<Window> {
  [(360, 320), (360, 400), (375, 553), (390, 664), (390, 844), (568, 320), (667, 331)]
}

// The phones, and each side of every size where style.css changes the layout. The notebook is under
// the plain in a window that's up to 560 wide, or 720 if it's upright, and the plain then has 58%
// of the height. Otherwise it's beside the plain, and takes 330 of the width.
fn edges() -> List<Window> {
  // The plain is 620 or 700 wide, and 270 or 300 tall over the notebook.
  widths = [360, 390, 560, 561, 568, 620, 621, 700, 701, 720, 721, 950, 951, 1030, 1031]
  every_window(widths, [320, 465, 466, 517, 518, 740, 844])
    // It's 340 or 420 tall, over the notebook and then beside it.
    + every_window([360, 560, 621], [586, 587, 724, 725])
    + every_window([561, 950, 951, 1031], [340, 341, 420, 421])
    + phones()
}

// These look for trouble between the edges.
fn grid() -> List<Window> {
  every_window(List.filled_by(37, k => 360 + 20 * k) + [390, 568], [320, 480, 700, 844, 1000])
}

// If some words of a notice are given, it has to show in each window. A hidden tab is laid out
// without being painted, which is quicker.
fn expect_to_fit(tab: BrowserTab, windows: [Window], notice: Str? = none) {
  tab.hide()
  for (width, height) in windows {
    tab.resize(width, height)
    if notice is some(words) { expect tab.has_text(css(".notice"), words) }
    expect not tab.overflows_horizontally(css("html, .notebook, .bar, .year, button, .notice"))

    all = tab.bounding_boxes(css(".stage, .bar, .hint, .zoom button, .notice"))
    (stage, boxes) = (all[0], all[1..])
    for i, box in boxes {
      expect box.x >= 0.0 and box.x + box.width <= stage.width <= F64(width)
      expect box.y >= 0.0 and box.y + box.height <= stage.height
      expect not boxes[..i].any(other => other.overlaps(box))
    }
  }

  tab.show()
}

// On a usual phone, a notice doesn't take the place of the line over the tools.
fn expect_room_for_line(tab: BrowserTab) {
  tab.resize(390, 664)
  expect tab.is_visible(css(".hint"))
}

fn show_both_legends(tab: BrowserTab) {
  for button in ["Start an experiment", "Difference", "Soil water"] { order(tab, button) }
}

fn open_dry_plain(has_touch_screen: Bool, days: Size) -> BrowserTab {
  tab = open_page(is_paused: true, has_touch_screen: has_touch_screen)
  tab.type("Rainfall", "0")
  pass_days(tab, days)
  order(tab, "Pause")
  tab
}

fn lose_gpu(tab: BrowserTab) {
  tab.lose_gpu()
  wait(100ms)
}

test "the buttons fit for a finger or a mouse, in a count and then in an experiment" {
  set_time_limit(30m)
  tab = open_page(is_paused: true, has_touch_screen: each(true, false))
  tab.click("Dig")
  for button in [
    "Count from now",
    "Soil water",
    "Start an experiment",
    "Difference",
    "Soil water",
  ] {
    order(tab, button)
    expect_to_fit(tab, edges())
  }
}

test "the switch and both legends fit between the edges too, and on phones by touch" {
  set_time_limit(15m)
  has_touch_screen = each(true, false)
  tab = open_page(is_paused: true, has_touch_screen: has_touch_screen)
  tab.click("Dig")
  show_both_legends(tab)
  expect_to_fit(tab, if has_touch_screen { phones() } else { grid() })
}

test "the notice that there's no WebGPU fits, for a finger or a mouse" {
  set_time_limit(15m)
  tab = open_page(has_touch_screen: each(true, false), has_gpu: false)
  expect_to_fit(tab, phones(), notice: "needs a browser")
  for button in ["Sow", "Soil water"] {
    tab.click(button)
    expect_to_fit(tab, edges(), notice: "needs a browser")
    expect_room_for_line(tab)
  }
}

test "the notice that there's no WebGPU fits between the edges too" {
  set_time_limit(15m)
  tab = open_page(has_gpu: false)
  tab.click("Soil water")
  expect_to_fit(tab, grid(), notice: "needs a browser")
}

test "the longest advice, and a lost GPU's notice, fit with any legends" {
  set_time_limit(30m)
  tab = open_dry_plain(each(true, false), 480)
  for button in ["Sow", "Soil water", "Start an experiment", "Difference"] {
    order(tab, button)
    expect_to_fit(tab, edges(), notice: "its seed is waiting")
    expect_room_for_line(tab)
  }

  lose_gpu(tab)
  expect_to_fit(tab, edges(), notice: "taken its GPU away")
  expect_room_for_line(tab)
}

test "on phones the advice to sow fits with Graze's line, in an experiment too" {
  set_time_limit(15m)
  tab = open_dry_plain(true, 900)
  expect_to_fit(tab, phones(), notice: "Sow")
  show_both_legends(tab)
  expect_to_fit(tab, phones(), notice: "Sow")
}

test "on phones a lost GPU's notice fits as the page opens" {
  set_time_limit(15m)
  tab = open_page(width: 360, height: 320, is_paused: true, has_touch_screen: true)
  lose_gpu(tab)
  expect_to_fit(tab, phones(), notice: "taken its GPU away")
}

test "on a narrow phone, the buttons are still tall enough for a finger" {
  set_time_limit(15m)
  tab = open_page(width: 360, height: 740, is_paused: true, has_touch_screen: true)
  expect tab.bounding_boxes(css(".bar button")).all(box => box.height >= 44.0 and box.width >= 40.0)
}

test "on a phone the tints' legend shows, and about half of the plain's height is clear" {
  set_time_limit(15m)
  tab = open_page(width: 390, height: 844, is_paused: true)
  tab.click("Dig")
  show_both_legends(tab)
  legend = tab.bounding_box(css(".tints"))
  clear = tab.bounding_box(css(".hint")).y - (legend.y + legend.height)
  expect clear > tab.bounding_box(css("canvas")).height * 0.45
}
