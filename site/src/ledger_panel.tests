import test_tabs { BrowserTab, css, open_tab, wait }
import ./helpers {
  dig_twenty, end_experiment, experiment_figures, open_page, order, play_until, wait_for_frame,
}
import ./world { World }

test "each place is listed with its own share of the rain" with test_tabs {
  set_time_limit(8m)
  tab = open_tab("/")

  // With no GPU the world stays at its opening, after 115 days at 1000 mm a year and 250 at 640.
  expected = World().readings().ledger
  expect tab.texts(css(".ledger h2 span")) == ["753 mm"]
  expect tab.texts(css(".ledger dl > div")) == [
    "Used by plants {expected.used} mm",
    "Evaporated {expected.evaporated} mm",
    "Gone downhill {expected.gone_downhill} mm",
    "In the soil {expected.soil} mm",
    "On the surface {expected.surface} mm",
  ]
}

test "during an experiment, the control's account is beside mine" with test_tabs {
  set_time_limit(15m)
  tab = open_page(is_paused: true)
  order(tab, "Start an experiment")
  tab.type("Rainfall", "200")
  dig_twenty(tab)
  play_until(tab, 1095)
  expect experiment_figures(tab) == ["Day 1,095", "5.0%", "2.4%", "871", "384"]
  expect tab.texts(css(".ledger h2 span, .headings span")) == ["1,484 mm", "Mine", "Control"]
  expect tab.texts(css(".ledger dl > div")) == [
    "Used by plants 676 mm 586 mm on the control",
    "Evaporated 636 mm 700 mm on the control",
    "Gone downhill 138 mm 153 mm on the control",
    "In the soil 6 mm 7 mm on the control",
    "On the surface 28 mm 38 mm on the control",
  ]

  end_experiment(tab, "Keep my plain")
  expect tab.texts(css(".ledger dd")) == ["676 mm", "636 mm", "138 mm", "6 mm", "28 mm"]
  expect not tab.is_visible(css(".headings"))
}

// The heading with its total, and then the five figures.
fn account(tab: BrowserTab) -> List<Text> { tab.texts(css(".ledger :is(h2, dt + dd)")) }

fn control_column(tab: BrowserTab) -> List<Text> {
  tab.texts(css(".ledger dd + dd")).map(figure => figure.replace(" on the control", ""))
}

const nothing_yet: List<Text> = ["Rain over 0 days 0 mm", "0 mm", "0 mm", "0 mm", "0 mm", "0 mm"]

test "a count starts the account from 0, each time, until it's stopped" with test_tabs {
  set_time_limit(15m)
  tab = open_page(is_paused: true)
  order(tab, "Count from now")
  expect account(tab) == nothing_yet and tab.count(css(".shares div")) == 0

  tab.type("Rainfall", "1000")
  play_until(tab, 1, section: "ledger")
  expect account(tab)[0] == "Rain over 1 day 1 mm"
  play_until(tab, 100, section: "ledger")
  expect account(tab) == ["Rain over 100 days 202 mm", "121 mm", "65 mm", "10 mm", "1 mm", "5 mm"]
  expect tab.count(css(".shares div")) == 5

  order(tab, "Count from now")
  expect account(tab) == nothing_yet and tab.count(css(".shares div")) == 0
  play_until(tab, 60, section: "ledger")
  expect account(tab) == ["Rain over 60 days 148 mm", "97 mm", "42 mm", "8 mm", "1 mm", "0 mm"]

  order(tab, "Stop counting")
  expect account(tab)
    == ["All the rain so far 1,104 mm", "607 mm", "383 mm", "49 mm", "14 mm", "51 mm"]
  expect not tab.is_visible("Stop counting") and tab.count(css(".shares div")) == 5
}

test "ground that dries in a count has a minus, and no share of the bar" with test_tabs {
  set_time_limit(15m)
  tab = open_page(is_paused: true)
  order(tab, "Count from now")
  tab.type("Rainfall", "0")
  play_until(tab, 1200, section: "ledger")

  // The rain took 320 days to stop, and the water that the opening left has all gone.
  expect account(tab)
    == ["Rain over 1,200 days 279 mm", "150 mm", "154 mm", "33 mm", "-13 mm", "-45 mm"]
  expect tab.count(css(".shares div")) == 3 and tab.has_text(css(".ledger"), "A minus means")
}

test "a year's count can be 1 mm short of the slider" with test_tabs {
  set_time_limit(15m)
  tab = open_page(is_paused: true)

  // The first count only tells the days until the rain has reached the slider.
  order(tab, "Count from now")
  tab.type("Rainfall", "1000")
  play_until(tab, 180, section: "ledger")
  order(tab, "Count from now")
  play_until(tab, 365, section: "ledger")
  expect account(tab)
    == ["Rain over 365 days 999 mm", "715 mm", "258 mm", "39 mm", "0 mm", "-13 mm"]
}

test "rounding can take what has gone downhill back by 1 mm" with test_tabs {
  set_time_limit(15m)
  tab = open_page(is_paused: true)
  order(tab, "Count from now")
  tab.type("Rainfall", "0")
  play_until(tab, 3, section: "ledger")
  expect account(tab) == ["Rain over 3 days 5 mm", "4 mm", "1 mm", "1 mm", "0 mm", "-1 mm"]
  play_until(tab, 4, section: "ledger")
  expect account(tab) == ["Rain over 4 days 6 mm", "5 mm", "2 mm", "0 mm", "0 mm", "-1 mm"]
}

test "both columns follow one count, and going back brings it back" with test_tabs {
  set_time_limit(15m)
  tab = open_page(is_paused: true)
  order(tab, "Count from now")
  tab.type("Rainfall", "1000")
  play_until(tab, 60, section: "ledger")
  order(tab, "Start an experiment")
  at_start = account(tab)
  expect at_start == ["Rain over 60 days 115 mm", "67 mm", "38 mm", "6 mm", "1 mm", "3 mm"]
  expect control_column(tab) == at_start[1..]

  dig_twenty(tab)
  play_until(tab, 100)
  expect account(tab) == ["Rain over 160 days 351 mm", "223 mm", "106 mm", "18 mm", "1 mm", "3 mm"]
  expect control_column(tab) == ["218 mm", "106 mm", "19 mm", "2 mm", "6 mm"]

  order(tab, "Stop counting")
  expect account(tab)[0] == "All the rain so far 1,104 mm"
  end_experiment(tab, "Go back to the start")
  expect account(tab) == at_start and tab.is_visible("Stop counting")
}

test "the keyboard starts and stops a count in a drought, and keeps its place" with test_tabs {
  set_time_limit(15m)
  tab = open_page(is_paused: true)
  order(tab, "Run a drought")
  page = tab.screen()
  tab.focus("Start an experiment")
  for key in ["tab", "enter"] { tab.press(key) }
  wait_for_frame()
  expect account(tab) == nothing_yet and tab.is_focused("Count from now")

  for key in ["tab", "space"] { tab.press(key) }
  wait_for_frame()
  expect tab.screen() == page and tab.is_focused("Count from now")
}

test "a count outlasts a lost GPU, and its buttons wait for it, but a reload ends it"
    with test_tabs {
  set_time_limit(15m)
  tab = open_page(is_paused: true)
  order(tab, "Count from now")
  play_until(tab, 10, section: "ledger")
  counted = account(tab)
  tab.set_frame_rate(10)
  tab.lose_gpu(missing_for: 1s)
  wait(2700ms)
  expect account(tab) == counted and not tab.is_visible(css(".notice"))

  tab.lose_gpu(missing_for: 1s)
  wait(200ms)
  tab.click("Count from now")
  wait(200ms)
  expect account(tab) == counted
  wait(2300ms)
  expect account(tab) == nothing_yet

  tab.reload()
  expect account(tab)[0] == "All the rain so far 753 mm"
}
