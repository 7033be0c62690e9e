import shading { Vec2, vec2 }
import test_tabs { BrowserTab, TestColor, css, wait }
import ./helpers {
  Hand, color_of, colors_along, colors_from, dig_twenty, end_experiment, experiment_figures,
  is_water, look, open_page, order, pass_days, play_until, point_at, twenty_places, use_tool,
  wait_for_beat,
}

with test_tabs

fn chosen(tab: BrowserTab) -> List<Text> { tab.texts(css(".plain-switch [aria-pressed=true]")) }

// The banks of the twenty hollows, and a row through (35, 60) that any tool's ring would cross.
fn picture(tab: BrowserTab) -> List<TestColor> {
  look(tab)
  twenty_places().map(at => color_of(tab, at + vec2(0, 1.5))) + colors_along(tab, vec2(27, 60), 80)
}

fn count_changed(now: [TestColor], earlier: [TestColor]) -> Size {
  List.filled_by(20, k => now[k] != earlier[k]).count(is_changed => is_changed)
}

test "the control has no hollows and takes no tools, and keeping my plain drops it" {
  set_time_limit(60m)
  tab = open_page(is_paused: true)
  order(tab, "Start an experiment")
  tab.type("Rainfall", "200")
  dig_twenty(tab)
  play_until(tab, 1095)
  (mine, measured) = (picture(tab), experiment_figures(tab))
  expect chosen(tab) == ["Mine"]

  tab.press("c")
  control = picture(tab)
  expect chosen(tab) == ["Control"] and count_changed(control, mine) == 20
  expect tab.texts(css(".hint, .trace h2 span")) == ["The control is left alone.", "5%"]

  for tool in ["Graze", "Sow", "Dig"] {
    use_tool(tab, tool, vec2(35, 60))
    point_at(tab, vec2(35, 60))
    expect picture(tab) == control and experiment_figures(tab) == measured
  }

  tab.click("Mine")
  expect picture(tab) == mine

  page = tab.screen()
  end_experiment(tab, "Cancel")
  expect tab.screen() == page

  tab.click("Control")
  end_experiment(tab, "Keep my plain")
  tab.press("c")
  expect picture(tab) == mine and not tab.is_visible(css(".plain-switch"))
  expect tab.has_text(css(".hint"), "dig hollows")

  order(tab, "Start an experiment")
  expect chosen(tab) == ["Mine"]
}

// Takes these steps on the first day, and returns part of the picture after 120 days, without and
// with the map of soil water. If a plain is named, that's the one shown in an experiment.
fn pictures_after(steps: fn(BrowserTab), plain: Str? = none) -> List<TestColor> {
  wait_for_beat()
  tab = open_page(is_paused: true)
  order(tab, if plain is none { "Pause" } else { "Start an experiment" })
  steps(tab)
  pass_days(tab, 120)
  for button in ["Pause", "Zoom in"] { order(tab, button) }
  if plain is some(button) { tab.click(button) }
  look(tab)
  ground = colors_from(tab, (350.0, 290.0), 120)
  tab.click("Soil water")
  wait(300ms)
  look(tab)
  soil = colors_from(tab, (350.0, 290.0), 120)
  tab.close()
  ground + soil
}

fn use_every_tool(tab: BrowserTab, place: Vec2) {
  for tool in ["Graze", "Sow", "Dig"] { use_tool(tab, tool, place) }
}

test "each plain looks just as it would with no experiment, and tools on Control reach neither" {
  set_time_limit(60m)
  untouched = pictures_after(_ => {})
  treated = pictures_after(tab => use_every_tool(tab, vec2(76, 56)))
  expect untouched[..120] != treated[..120] and untouched[120..] != treated[120..]

  for (plain, expected) in [("Mine", treated), ("Control", untouched)] {
    expect expected == pictures_after(plain: plain, steps: tab => {
      use_every_tool(tab, vec2(76, 56))
      tab.click("Control")
      use_every_tool(tab, vec2(89, 56))
      tab.click("Mine")
    })
  }
}

test "C steps round the three, but only during an experiment" {
  set_time_limit(15m)
  tab = open_page(is_paused: true)
  tab.press("c")
  order(tab, "Start an experiment")
  for label in ["Mine", "Control", "Difference", "Mine"] {
    expect chosen(tab) == [label] and tab.is_visible(css(".tints")) == (label == "Difference")
    tab.press("c")
  }
}

test "Move works on Control, and the advice to sow is hidden there" {
  set_time_limit(15m)
  tab = open_page(is_paused: true)
  order(tab, "Start an experiment")
  tab.type("Rainfall", "0")
  play_until(tab, 480)
  expect tab.has_text(css(".notice"), "Sow")

  for button in ["Control", "Zoom in", "Move"] { tab.click(button) }
  expect not tab.is_visible(css(".notice"))
  look(tab)
  from = (420.0, 280.0)
  to = (520.0, 330.0)
  under_pointer = colors_from(tab, from, 1)
  expect colors_from(tab, to, 1) != under_pointer

  Hand.mouse.press(tab, from, drag_to: to)
  look(tab)
  expect colors_from(tab, to, 1) == under_pointer
}

test "an experiment outlasts a lost GPU, and can still go back" {
  set_time_limit(15m)
  tab = open_page(is_paused: true)
  order(tab, "Start an experiment")
  use_tool(tab, "Dig", vec2(14, 33))
  play_until(tab, 30)
  measured = experiment_figures(tab)
  tab.click("Control")
  tab.lose_gpu(missing_for: 1s)
  wait(2100ms)
  look(tab)
  expect experiment_figures(tab) == measured and chosen(tab) == ["Control"]
  expect not is_water(color_of(tab, vec2(14, 34.2)))

  tab.click("Mine")
  look(tab)
  expect is_water(color_of(tab, vec2(14, 34.2)))

  end_experiment(tab, "Go back to the start")
  look(tab)
  expect tab.texts(css(".ledger h2 span")) == ["753 mm"]
  expect not is_water(color_of(tab, vec2(14, 34.2)))
}
