import test_tabs { css, open_tab }
import ./helpers { dig_twenty, end_experiment, figures, open_paused, order, play_until }
import ./world { World }

test "each place is listed with its own share of the rain" with test_tabs {
  set_time_limit(8m)
  tab = open_tab("/")

  // With no GPU the world stays at its opening, after 115 days at 1000 mm a year and 250 at 640.
  expected = World().readings().ledger
  expect tab.texts(css(".ledger h2 span")) == ["753 mm"]
  expect tab.texts(css(".ledger dl > div")) == [
    "Used by plants {expected.used} mm",
    "Evaporated {expected.evaporated} mm",
    "Gone downhill {expected.gone_downhill} mm",
    "In the soil {expected.soil} mm",
    "On the surface {expected.surface} mm",
  ]
}

test "during an experiment, the control's account is beside mine" with test_tabs {
  set_time_limit(15m)
  tab = open_paused()
  order(tab, "Start an experiment")
  tab.type("Rainfall", "200")
  dig_twenty(tab)
  play_until(tab, 1095)
  expect figures(tab) == ["Day 1,095", "5.0%", "2.4%", "871", "384"]
  expect tab.texts(css(".ledger h2 span, .headings span")) == ["1,484 mm", "Mine", "Control"]
  expect tab.texts(css(".ledger dl > div")) == [
    "Used by plants 676 mm 586 mm on the control",
    "Evaporated 636 mm 700 mm on the control",
    "Gone downhill 138 mm 153 mm on the control",
    "In the soil 6 mm 7 mm on the control",
    "On the surface 28 mm 38 mm on the control",
  ]

  end_experiment(tab, "Keep my plain")
  expect tab.texts(css(".ledger dd")) == ["676 mm", "636 mm", "138 mm", "6 mm", "28 mm"]
  expect not tab.is_visible(css(".headings"))
}
