import test_tabs { css, wait }
import ./helpers { open_plain, pass_days }

test "a drought lowers the rain and draws the decline, and more rain draws the recovery"
    with test_tabs {
  set_time_limit(8m)
  tab = open_plain()
  expect tab.texts(css(".trace h2 span")) == ["41%"]

  tab.click("Run a drought")
  pass_days(tab, 150)
  tab.click("The rain is failing · Stop")
  wait(50ms)
  expect tab.is_visible("Run a drought") and tab.value("Rainfall") == "590"

  // There's a mark for each 10 mm from 590 to 640.
  expect (tab.attribute(css("polyline.decline"), "points") else "").words().list().size == 6
  expect tab.attribute(css("polyline.recovery"), "points") == ""

  tab.type("Rainfall", "620")
  pass_days(tab, 30)
  expect (tab.attribute(css("polyline.recovery"), "points") else "").words().list().size == 4
}

test "the finding compares the two lines where they're furthest apart" {
  expect finding(Gap { rainfall: 490, in_decline: 316, in_recovery: 24 })
    == "At 490 mm, grass covered 32% in decline, but only 2% in recovery."
}
