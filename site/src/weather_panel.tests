import test_tabs { css, wait }
import ./helpers { open_plain }

test "the sliders and the patterns set the rain and the slope" with test_tabs {
  set_time_limit(8m)
  tab = open_plain()
  expect tab.texts(css("output")) == ["640 mm a year", "1.5%"]

  tab.click("Spots")
  wait(50ms)
  expect tab.texts(css("output")) == ["380 mm a year", "level"]
  expect tab.value("Rainfall") == "380" and tab.attribute("Spots", "aria-pressed") == "true"

  tab.type("Slope", "100")
  wait(50ms)
  expect tab.texts(css("output")) == ["380 mm a year", "2.0%"]
  expect tab.attribute("Spots", "aria-pressed") == "false"
}
