import ./grid { Grid }

test "figures that would each round down still add up to the rain" {
  var water = Water(Grid { columns: 2, rows: 1 })
  water.rain_on(0, 38_000)
  water.soak_in(0, 3200 + 5200)
  _ = water.draw(0, 0, 5200)
  water.evaporate(0, 9200, 0)
  water.leave_downhill(0, 19_200)

  // The true depths are 0.6, 1.6, 2.6, 4.6 and 9.6 mm.
  expect of(water)
    == Ledger { rained: 19, surface: 0, soil: 2, used: 2, evaporated: 5, gone_downhill: 10 }
}
