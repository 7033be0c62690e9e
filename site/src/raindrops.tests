import test_tabs { TestColor, wait }
import ./helpers { colors_along, look, open_page }

fn is_drop(color: TestColor) -> Bool { color.r > 145 and color.b > 150 }

test "falling rain shows against the dark of the soil map" with test_tabs {
  set_time_limit(15m)
  tab = open_page()
  tab.click("Soil water")
  wait(300ms)
  look(tab)
  expect [24, 27, 30, 33].sum(y => colors_along(tab, vec2(2, F32(y))).count(is_drop)) >= 2
}
