import ./grid { Grid }

test "figures that would each round down still add up to the rain" {
  var water = Water(Grid { columns: 2, rows: 1 })
  water.rain_on(0, 38_000)
  water.soak_in(0, 3200 + 5200)
  _ = water.draw(0, 0, 5200)
  water.evaporate(0, 9200, 0)
  water.leave_downhill(0, 19_200)

  // The true depths are 0.6, 1.6, 2.6, 4.6 and 9.6 mm.
  expect of(water)
    == Ledger { rained: 19, surface: 0, soil: 2, used: 2, evaporated: 5, gone_downhill: 10 }
}

test "ground that has dried since is below 0, and the figures still add up to the rain" {
  var water = Water(Grid { columns: 1, rows: 1 })
  water.rain_on(0, 20_700)
  water.soak_in(0, 8000)
  since = totals_of(water)
  expect of(water, since: since)
    == Ledger { rained: 0, surface: 0, soil: 0, used: 0, evaporated: 0, gone_downhill: 0 }

  water.rain_on(0, 1500)
  _ = water.draw(0, 0, 3000)
  water.evaporate(0, 5000, 0)
  water.leave_downhill(0, 900)

  // The surface has lost 4.4 mm. The amounts that are whole stay exact, on either side of 0.
  expect of(water, since: since)
    == Ledger { rained: 1, surface: -5, soil: -3, used: 3, evaporated: 5, gone_downhill: 1 }
}
