import test_tabs { BrowserTab, css, wait }
import ./helpers { figures, open_paused, order, play_until }

with test_tabs

// An experiment on its first day, in a window of 1280 by 800 that shows the whole plain.
fn open_experiment(tool: Str) -> BrowserTab {
  tab = open_paused(width: 1280, height: 800)
  for button in ["Show all", tool, "Start an experiment"] { order(tab, button) }
  tab
}

fn double_click(tab: BrowserTab, button: Str) {
  tab.hover(button)
  for _ in 0..2 {
    tab.pointer_down()
    tab.pointer_up()
    wait(150ms)
  }
}

fn answer_on_day_ten(tool: Str, answer: Str) -> BrowserTab {
  tab = open_experiment(tool)
  play_until(tab, 10)
  tab.click("End the experiment")
  double_click(tab, answer)
  tab
}

test "a double click on Go back leaves the true start" {
  set_time_limit(15m)
  tab = answer_on_day_ten(each("Dig", "Graze"), "Go back to the start")
  order(tab, "Start an experiment")
  expect figures(tab)[1] == "40.7%"
  play_until(tab, 200)
  expect figures(tab)[1] == "40.6%"
}

test "a double click on Cancel doesn't call the goats" {
  set_time_limit(15m)
  tab = answer_on_day_ten("Graze", "Cancel")
  play_until(tab, 200)
  expect figures(tab)[3..] == ["0", "0"]
}

test "a double click on Keep my plain doesn't call the goats" {
  set_time_limit(15m)
  tab = answer_on_day_ten("Graze", "Keep my plain")
  order(tab, "Start an experiment")
  play_until(tab, 200)
  expect figures(tab)[1] == "40.5%"
}

test "a double click on Close digs nothing, and a click a second later does" {
  set_time_limit(15m)
  tab = open_experiment("Dig")
  tab.click("Keyboard shortcuts")
  double_click(tab, "Close")
  expect figures(tab)[4] == "0"

  // The plain is 950 pixels wide, and the margin above it is 83 tall.
  wait(1s)
  tab.point_at(css("canvas"), 475.0, 400.0 - 28.0 * 950.0 / 168.0)
  tab.pointer_down()
  tab.pointer_up()
  wait(34ms)
  expect figures(tab)[4] == "24"
}
