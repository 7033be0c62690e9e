import test_tabs { TestColor }
import ./helpers {
  color_of, colors_along, every_place_where, is_green, look, open_page, pass_days, use_tool,
}

fn is_white_coat(color: TestColor) -> Bool {
  color.r > 215 and color.g > 210 and color.r > color.b > 195
}

test "the goats come to where they're called, and the grass there goes" with test_tabs {
  set_time_limit(15m)
  tab = open_page()
  patch = vec2(30, 71)
  use_tool(tab, "Graze", patch)
  pass_days(tab, 180)
  look(tab)
  expect [-3, -2, -1, 0, 1, 2, 3].sum(
    y => colors_along(tab, patch + vec2(-5, F32(y)), 50).count(is_white_coat)
  ) >= 6

  grazed = every_place_where(here => here.grass > 3).filter(at => (at - patch).length() < 4)
  expect grazed.size > 8 and grazed.count(at => is_green(color_of(tab, at))) <= 1
}
