import test_tabs { css, wait }
import ./helpers { color_of, look, open_page, places_where }

test "the map is blue where the soil is moist, and dark where it's dry" with test_tabs {
  set_time_limit(15m)
  tab = open_page()
  tab.click("Pause")
  tab.click("Soil water")
  wait(1s)
  look(tab)
  expect tab.has_text(css(".legend"), "30 mm")

  moist = places_where(here => here.soil > 19).map(at => color_of(tab, at))
  dry = places_where(here => here.soil < 8).map(at => color_of(tab, at))
  expect moist.count(color => color.b > 140 and color.b > color.r) >= 17
  expect dry.count(color => color.g < 100) >= 17
}
