import test_tabs { css, open_tab }
import ./world { World }

test "each place is listed with its own share of the rain" with test_tabs {
  set_time_limit(8m)
  tab = open_tab("/")

  // With no GPU the world stays at its opening, after 115 days at 1000 mm a year and 250 at 640.
  expected = World().readings().ledger
  expect tab.texts(css(".ledger h2 span")) == ["753 mm"]
  expect tab.texts(css(".ledger dl > div")) == [
    "Used by plants {expected.used} mm",
    "Evaporated {expected.evaporated} mm",
    "Gone downhill {expected.gone_downhill} mm",
    "In the soil {expected.soil} mm",
    "On the surface {expected.surface} mm",
  ]
}
