import test_tabs { wait }
import ./helpers { color_of, is_water, look, open_plain, use_tool }

test "a new hollow is dark mud, and then it fills with runoff" with test_tabs {
  set_time_limit(8m)
  tab = open_plain()
  (bottom, above, below) = (vec2(14, 34.2), vec2(14, 29), vec2(14, 38.5))
  tab.click("Pause")
  use_tool(tab, "Dig", vec2(14, 33))
  look(tab)
  expect color_of(tab, bottom).r < 150
    and color_of(tab, above).r > 170
    and color_of(tab, below).r > 150

  tab.click("Play")
  wait(400ms)
  look(tab)
  expect is_water(color_of(tab, bottom))
}
