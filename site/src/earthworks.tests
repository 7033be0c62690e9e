import test_tabs { wait }
import ./helpers { color_of, every_place_where, is_earth, is_water, look, open_page, use_tool }

test "a new hollow is dark mud behind a bank, and then it fills with runoff" with test_tabs {
  set_time_limit(15m)
  tab = open_page()
  (bottom, above, below) = (vec2(14, 34.2), vec2(14, 29), vec2(14, 38.5))
  tab.click("Pause")
  use_tool(tab, "Dig", vec2(14, 33))

  // A second hollow has its bank on a band, where nothing else would look like earth.
  on_band = every_place_where(here => here.grass > 3).min_by(at => (at - vec2(25, 70)).length())
    else panic("there are bands")
  use_tool(tab, "Dig", on_band - vec2(0, 3.1))
  look(tab)
  expect is_earth(color_of(tab, on_band))
  expect color_of(tab, bottom).r < 150
    and color_of(tab, above).r > 170
    and color_of(tab, below).r > 150

  tab.click("Play")
  wait(400ms)
  look(tab)
  expect is_water(color_of(tab, bottom))
}
