import test_tabs { open_tab, role, wait }
import ./helpers { color_of, is_earth, is_green, look, open_plain, places_where }

with test_tabs

test "the picture is green where the world has grass, and earth where it has none" {
  set_time_limit(120s)
  tab = open_plain()
  look(tab)
  expect places_where(here => here.grass > 3).count(at => is_green(color_of(tab, at))) >= 18
  expect places_where(here => here.grass == 0).count(at => is_earth(color_of(tab, at))) >= 18
}

test "a browser that has no GPU is told so" {
  set_time_limit(120s)
  tab = open_tab("/")
  wait(100ms)
  expect tab.texts(role(:alert)) == ["This page needs a browser that has WebGPU."]
}
