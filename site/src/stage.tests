import test_tabs { BrowserTab, TestColor, css }
import ./helpers { look, open_plain }

with test_tabs

fn is_dark(color: TestColor) -> Bool { max(color.r, max(color.g, color.b)) < 30 }

fn can_zoom_out(tab: BrowserTab) -> Bool {
  expect tab.is_disabled("Zoom out") == tab.is_disabled("Show all")
  not tab.is_disabled("Show all")
}

// Whether the plain runs right across the canvas, from the row `top` to the one before `bottom`,
// between margins of one dark color.
fn is_between_margins(tab: BrowserTab, top: Size, bottom: Size) -> Bool {
  canvas = tab.bounding_box(css("canvas"))
  margin = tab.color_at(css("canvas"), 0.0, 0.0)
  is_dark(margin) and [0.0, canvas.width / 2.0, canvas.width - 1.0].all(x => {
    rows = [top - 10, top - 1, top, bottom - 1, bottom, bottom + 9]
    rows.map(y => tab.color_at(css("canvas"), x, F64(y)) == margin)
      == [true, true, false, false, true, true]
  })
}

test "Show all fits the whole plain on a phone, and still does in a larger window" {
  set_time_limit(15m)
  tab = open_plain(width: 390, height: 844)
  expect can_zoom_out(tab)
  look(tab)
  expect [0.0, 488.0].all(y => not is_dark(tab.color_at(css("canvas"), 195.0, y)))

  // The canvas is 490 pixels tall, and the plain is 260.
  tab.click("Show all")
  look(tab)
  expect is_between_margins(tab, 115, 375) and not can_zoom_out(tab)

  // The canvas is now 1110 by 780, and the plain is 740 tall.
  tab.resize(1440, 780)
  look(tab)
  expect is_between_margins(tab, 20, 760) and not can_zoom_out(tab)
}
