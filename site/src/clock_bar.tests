import test_tabs { css, wait }
import ./helpers { open_page }

test "time stands still when it's paused, and a year takes 1.5 s when it's fast" with test_tabs {
  set_time_limit(8m)
  tab = open_page()
  tab.click("Fast forward")
  wait(1300ms)
  expect tab.texts(css(".year")) == ["Year 1"]

  tab.click("Pause")
  wait(1s)
  expect tab.texts(css(".year")) == ["Year 1"]

  tab.click("Fast forward")
  wait(400ms)
  expect tab.texts(css(".year")) == ["Year 2"]
}

test "a year takes six seconds at the usual pace" with test_tabs {
  set_time_limit(8m)
  tab = open_page()
  wait(5800ms)
  expect tab.texts(css(".year")) == ["Year 1"]
  wait(500ms)
  expect tab.texts(css(".year")) == ["Year 2"]
}
