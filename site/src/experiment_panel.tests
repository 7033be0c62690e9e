import shading { vec2 }
import test_tabs { BrowserTab, TestColor, css, role, wait }
import ./helpers {
  Hand, colors_from, drawn, end_experiment, experiment_figures, look, open_page, order, pass_days,
  play_until, use_tool, wait_for_frame,
}

with test_tabs

test "the figures follow a dig in a pause, and the chart and the download follow the days" {
  set_time_limit(15m)
  tab = open_page(is_paused: true)
  expect experiment_figures(tab) == [] and tab.texts(css(".ledger h2 span")) == ["753 mm"]
  order(tab, "Start an experiment")
  expect experiment_figures(tab) == ["Day 0", "40.7%", "40.7%", "0", "0"]

  use_tool(tab, "Dig", vec2(84, 28))
  wait_for_frame()
  expect experiment_figures(tab) == ["Day 0", "40.6%", "40.7%", "0", "24"]
  expect drawn(tab, "mine") == ["32.0,23.5", "32.0,23.5"]

  play_until(tab, 365)
  expect tab.texts(css(".experiment dl > div"))
    == ["My cover 40.4%", "The control's cover 40.6%", "Plots gained 22", "Plots lost 57"]

  // Day 360 has 7,617 plots and 7,657, which are 40.48% and 40.69%.
  expect tab.texts(css(".experiment text")) == ["40%", "41%", "0", "1 year"]
  expect drawn(tab, "mine")[12..] == ["280.5,44.3"]
    and drawn(tab, "control")[12..] == ["280.5,29.4"]

  // The record doesn't need the GPU.
  tab.lose_gpu()
  wait(100ms)
  tab.click("Download")
  [file] = tab.downloads() else panic("there's one download")
  lines = file.text().lines().map(line => "{line}")
  expect file.name == "experiment.csv" and lines.size == 14
  expect lines[..3] + lines[13..] == [
    "day,rain_mm,slope_percent,green_mine,green_control,gained,lost",
    "0,640,1.5,7673,7673,0,0",
    "30,640,1.5,7655,7655,7,7",
    "360,640,1.5,7617,7657,19,59",
  ]
}

test "an experiment can be started, kept going and ended by the keyboard alone" {
  set_time_limit(15m)
  tab = open_page(is_paused: true)
  tab.focus("Run a drought")
  for key in ["tab", "enter"] { tab.press(key) }
  wait_for_frame()
  running = tab.screen()

  // The focus starts on Cancel, so Enter twice ends nothing.
  for answer in ["escape", "enter"] {
    tab.press("enter")
    expect tab.texts(css("dialog button")) == ["Keep my plain", "Go back to the start", "Cancel"]
    tab.press(answer)
    wait_for_frame()
    expect not tab.is_visible(role(:dialog)) and tab.screen() == running
  }

  for key in ["p", "enter", "shift+tab", "shift+tab", "enter"] { tab.press(key) }
  wait_for_frame()
  expect experiment_figures(tab) == [] and tab.is_focused("Start an experiment")
  expect tab.attribute("Play", "aria-pressed") == "true"
}

// A row of the picture, through the hollow that a click at (420, 140) digs.
fn row_of_picture(tab: BrowserTab) -> List<TestColor> {
  tab.hover("Pause")
  look(tab)
  colors_from(tab, (370.0, 147.5), 100)
}

test "going back pauses, and puts the page and the picture as they were at the start" {
  set_time_limit(15m)
  tab = open_page(is_paused: true)
  tab.click("Run a drought")
  pass_days(tab, 60)
  for button in ["Dig", "Zoom in", "Pause"] { order(tab, button) }
  (page, picture) = (tab.screen(), row_of_picture(tab))

  order(tab, "Start an experiment")
  tab.click("Spots")
  Hand.mouse.press(tab, (420.0, 140.0))
  pass_days(tab, 330)
  expect tab.texts(css(".year")) == ["Year 2"] and row_of_picture(tab) != picture

  // The trace is my plain's, whichever is shown.
  trace = (tab.texts(css(".trace")), drawn(tab, "decline"))
  tab.click("Control")
  expect (tab.texts(css(".trace")), drawn(tab, "decline")) == trace

  end_experiment(tab, "Go back to the start")
  wait(200ms)
  expect row_of_picture(tab) == picture
  expect tab.screen() == page and tab.is_visible("The rain is failing · Stop")
}

test "orders that pile up while the GPU is away are obeyed in turn, and a second press is ignored" {
  set_time_limit(15m)
  tab = open_page(is_paused: true)
  tab.set_frame_rate(10)
  tab.lose_gpu(missing_for: 1s)
  wait(200ms)
  tab.click("Start an experiment")
  use_tool(tab, "Dig", vec2(84, 28))
  tab.click("Start an experiment")
  wait(2500ms)
  expect experiment_figures(tab) == ["Day 0", "40.6%", "40.7%", "0", "24"]

  tab.lose_gpu(missing_for: 1s)
  wait(200ms)
  for answer in ["Keep my plain", "Go back to the start"] { end_experiment(tab, answer) }
  wait(2500ms)
  tab.click("Start an experiment")
  wait(200ms)
  expect experiment_figures(tab) == ["Day 0", "40.6%", "40.6%", "0", "0"]
}
