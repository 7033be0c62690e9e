const two_plots = Grid { columns: 2, rows: 1 }

test "a shower ends up in all five places" {
  var water = Water(two_plots)
  water.rain_on(0, 100)
  water.run_off(0, 1, 60)
  water.soak_in(1, 30)
  water.leave_downhill(1, 7)
  water.seep(1, 0, 4)
  water.evaporate(0, 2, 1)
  expect water.draw(0, 1, 11) == 11

  expect water.surface == [38, 23] and water.soil == [3, 15]
  expect (water.rained, water.used, water.evaporated, water.gone_downhill) == (100, 11, 3, 7)
}

test "asking for more than there is takes only what's there" {
  var water = Water(two_plots)
  water.rain_on(0, 10)
  water.run_off(0, 1, 99)
  water.soak_in(1, 99)
  water.seep(1, 0, 99)
  water.leave_downhill(1, 99)
  water.evaporate(1, 99, 99)
  expect water.draw(0, 0, 99) == 10
  expect water.surface == [0, 0] and water.soil == [0, 0]
}
