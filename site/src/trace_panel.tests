import shading { vec2 }
import test_tabs { css, wait }
import ./helpers { drawn, open_page, opening_question, pass_days, use_tool, wait_for_frame }

with test_tabs

test "a drought lowers the rain and draws the decline, and more rain draws the recovery" {
  set_time_limit(8m)
  tab = open_page()
  expect tab.texts(css(".trace h2 span")) == ["41%"]

  tab.click("Run a drought")
  pass_days(tab, 150)
  tab.click("The rain is failing · Stop")
  wait(50ms)
  expect tab.is_visible("Run a drought") and tab.value("Rainfall") == "590"

  // There's a mark for each 10 mm from 590 to 640.
  expect drawn(tab, "decline").size == 6
  expect drawn(tab, "recovery") == []

  tab.type("Rainfall", "620")
  pass_days(tab, 30)
  expect drawn(tab, "recovery").size == 4
}

test "grass that's dug up during a pause leaves the dot and the figure at once" {
  set_time_limit(8m)
  tab = open_page()
  tab.click("Pause")
  expect tab.texts(css(".trace h2 span")) == ["41%"]

  for row in 0..3 {
    for column in 0..8 {
      use_tool(tab, "Dig", vec2(F32(20 + 15 * column), F32(35 + 15 * row)))
    }
  }

  wait(200ms)
  expect tab.texts(css(".trace h2 span")) == ["40%"]
  height = tab.attribute(css(".trace circle"), "cy")?.to_float() else panic("there's a dot")
  expect y_of(405) < height <= y_of(395)
}

test "the page keeps the lines when the slope changes, and empties them at the next fall" {
  set_time_limit(8m)
  tab = open_page()
  for rainfall in ["600", "620"] {
    tab.type("Rainfall", rainfall)
    pass_days(tab, 30)
  }

  tab.type("Slope", "0")
  wait(50ms)
  (decline, recovery) = (drawn(tab, "decline"), drawn(tab, "recovery"))
  expect decline.size == 5 and recovery.size == 3

  tab.type("Rainfall", "660")
  pass_days(tab, 30)
  expect drawn(tab, "decline") == decline and drawn(tab, "recovery") == recovery
  expect tab.attribute(css(".trace circle"), "cx")?.to_float() == x_of(660)

  tab.type("Rainfall", "650")
  pass_days(tab, 30)
  expect drawn(tab, "decline").size == 2 and drawn(tab, "recovery") == []
  expect tab.texts(css(".finding")) == [opening_question]
}

test "the button says that the rain is on its way, and stops a drought that's waiting" {
  set_time_limit(8m)
  tab = open_page()
  tab.type("Rainfall", "1000")
  tab.click("Run a drought")
  pass_days(tab, 30)
  expect tab.texts(css(".trace button")) == ["The rain is on its way · Stop"]

  tab.click("The rain is on its way · Stop")
  wait(50ms)
  expect tab.texts(css(".trace button")) == ["Run a drought"] and tab.value("Rainfall") == "1000"
}

test "a key starts and stops a drought, and its button keeps the focus" {
  set_time_limit(8m)
  tab = open_page(is_paused: true)
  tab.focus("Bands")
  tab.press("tab")
  for key in ["enter", "space"] {
    for label in ["The rain is failing · Stop", "Run a drought"] {
      tab.press(key)
      wait_for_frame()
      expect tab.is_focused(label)
    }
  }
}

test "a drought that ends by itself leaves the focus where it is" {
  set_time_limit(15m)
  tab = open_page(is_paused: true)
  has_tabbed_on = each(false, true)
  tab.press_in("Run a drought", "enter")
  if has_tabbed_on { tab.press("tab") }
  tab.press("f")
  tab.set_frame_rate(40)
  wait(50ms)
  expect not tab.is_visible("Run a drought")

  // The whole of it takes 4,800 days, at six a frame.
  wait(25ms * 810)
  expect tab.is_visible("Run a drought")
  expect tab.is_focused(if has_tabbed_on { "Start an experiment" } else { "Run a drought" })

  // This is README.md's example.
  expect tab.texts(css(".finding"))
    == ["At 510 mm, grass covered 32% in decline, but only 13% in recovery."]
}
