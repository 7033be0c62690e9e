import shading { vec2 }
import test_tabs { BrowserTab, TestColor, css }
import ./helpers {
  Hand, colors_from, is_water, look, open_page, pass_days, use_tool, wait_for_beat,
}

with test_tabs

fn is_dark(color: TestColor) -> Bool { max(color.r, max(color.g, color.b)) < 30 }

fn can_zoom_out(tab: BrowserTab) -> Bool {
  expect tab.is_disabled("Zoom out") == tab.is_disabled("Show all")
  not tab.is_disabled("Show all")
}

// Whether the plain runs right across the canvas, from the row `top` to the one before `bottom`,
// between margins of one dark color.
fn is_between_margins(tab: BrowserTab, top: Size, bottom: Size) -> Bool {
  canvas = tab.bounding_box(css("canvas"))
  margin = tab.color_at(css("canvas"), 0.0, 0.0)
  is_dark(margin) and [0.0, canvas.width / 2.0, canvas.width - 1.0].all(x => {
    rows = [top - 10, top - 1, top, bottom - 1, bottom, bottom + 9]
    rows.map(y => tab.color_at(css("canvas"), x, F64(y)) == margin)
      == [true, true, false, false, true, true]
  })
}

test "Show all fits the whole plain on a phone, and still does in a larger window" {
  set_time_limit(15m)
  tab = open_page(width: 390, height: 844)
  expect can_zoom_out(tab)
  look(tab)
  expect [0.0, 488.0].all(y => not is_dark(tab.color_at(css("canvas"), 195.0, y)))

  // The canvas is 490 pixels tall, and the plain is 260.
  tab.click("Show all")
  look(tab)
  expect is_between_margins(tab, 115, 375) and not can_zoom_out(tab)

  // The canvas is now 1110 by 780, and the plain is 740 tall.
  tab.resize(1440, 780)
  look(tab)
  expect is_between_margins(tab, 20, 760) and not can_zoom_out(tab)
}

test "the key 0 shows all only while the plain has the focus" {
  set_time_limit(15m)
  tab = open_page(width: 390, height: 844, is_paused: true)
  look(tab)
  top_row = colors_from(tab, (175.0, 0.0), 40)
  tab.click("Move")
  tab.press("0")
  look(tab)
  expect can_zoom_out(tab) and colors_from(tab, (175.0, 0.0), 40) == top_row

  tab.press_in(css("canvas"), "0")
  look(tab)
  expect is_between_margins(tab, 115, 375) and not can_zoom_out(tab)
}

// Takes these steps on a paused phone that shows all, and gives the goats time to come. Returns
// every third pixel down the middle of the canvas, from the top margin to the middle of the plain.
fn phone_after(steps: fn(BrowserTab)) -> List<TestColor> {
  wait_for_beat()
  tab = open_page(width: 390, height: 844)
  for button in ["Pause", "Show all"] { tab.click(button) }
  steps(tab)
  pass_days(tab, 60)
  tab.click("Pause")
  look(tab)
  column = List.filled_by(55, k => tab.color_at(css("canvas"), 195.0, F64(85 + 3 * k)))
  tab.close()
  column
}

test "a tool does nothing in a margin, and digs where the plain is shown" {
  set_time_limit(15m)
  untouched = phone_after(tab => tab.click("Dig"))
  expect untouched == phone_after(tab => {
    for tool in ["Graze", "Sow", "Dig"] {
      tab.click(tool)
      Hand.mouse.press(tab, (195.0, 105.0))
    }
  })

  // The hollow's pool is a plot or so below its center, which is at row 180.
  dug = phone_after(tab => use_tool(tab, "Dig", vec2(84, 28)))
  expect is_water(dug[(184 - 85) / 3]) and not is_water(untouched[(184 - 85) / 3])
}

// The three rows at the top of the plain, and three that are just above it, around the middle.
fn rows_at_edge(tab: BrowserTab) -> (List<TestColor>, List<TestColor>) {
  look(tab)
  colors =
    List.filled_by(6 * 40, k => tab.color_at(css("canvas"), F64(175 + k % 40), F64(112 + k / 40)))
  (colors[120..].list(), colors[..120].list())
}

test "a ring is never drawn in a margin, and the arrows keep it on the plain" {
  set_time_limit(15m)
  tab = open_page(width: 390, height: 844)
  for key in ["p", "tab"] { tab.press(key) }

  // The ring is at the top of the canvas when the margin opens under it.
  for _ in 0..25 { tab.press("up") }
  tab.press("0")
  (with_ring, margin) = rows_at_edge(tab)
  expect not can_zoom_out(tab) and margin.all(color => color == margin[0] and is_dark(color))

  for _ in 0..25 { tab.press("up") }
  expect rows_at_edge(tab) == (with_ring, margin)

  // A ring around this pixel would reach the plain.
  tab.point_at(css("canvas"), 195.0, 105.0)
  by_mouse = rows_at_edge(tab)
  tab.hover("Graze")
  expect by_mouse == rows_at_edge(tab) and by_mouse.0 != with_ring
}

// The others take years to come about, so in layout.tests the advice for dormant seed stands for
// them.
expect Life.all.all(life => (advice(life) else "").size <= (advice(:dormant) else "").size)
