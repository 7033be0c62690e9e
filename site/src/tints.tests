import shading { vec2 }
import test_tabs { TestColor, css }
import ./helpers { color_of, look, open_page, order, play_until, use_tool }

// What the legend would have a student make of a color.
fn read_tint(color: TestColor) -> Change {
  if color.b > 200 and color.b > color.r + 80 and color.b > color.g + 70 { return :gained }
  if color.r > 200 and color.r > color.g + 100 and color.b > color.g { :lost } else { :same }
}

test "Difference tints the plots that are gained and lost, and leaves the rest" with test_tabs {
  set_time_limit(15m)
  tab = open_page(is_paused: true)
  order(tab, "Start an experiment")
  tab.click("Difference")
  use_tool(tab, "Dig", vec2(84, 28))
  expect tab.texts(css(".tints span:has(.gained)")) == ["Gained: grass only on mine"]

  // The dig uproots 24 plots, which are lost at once.
  around = List.filled_by(18 * 18, k => vec2(F32(75 + k % 18), F32(19 + k / 18)) + 0.5)
  look(tab)
  at_once = around.map(at => read_tint(color_of(tab, at)))
  expect [Change.gained, :lost].map(change => at_once.count(tint => tint == change)) == [0, 24]

  play_until(tab, 365)
  places = [vec2(84.5, 29.5), vec2(76.5, 29.5), vec2(80.5, 28.5), vec2(90.5, 31.5)]
  look(tab)
  tinted = places.map(at => color_of(tab, at))
  expect tinted.map(read_tint) == [Change.gained, :lost, :same, :same]

  tab.click("Mine")
  look(tab)
  mine = places.map(at => color_of(tab, at))
  expect mine[2..] == tinted[2..] and mine.all(color => read_tint(color) == :same)
}
