test "the grass comes back from a drought, but needs more rain than it did to hold on" {
  set_time_limit(8m)
  var world = World()
  world.obey(:start_drought)
  while world.readings().drought != :settling {
    for _ in 0..30 { world.pass_day() }
  }

  chart = world.readings().chart
  gap = chart.widest_gap else panic("the two lines should differ")
  expect gap.in_decline - gap.in_recovery > 150
  expect chart.decline[0].cover < 30 and chart.now.cover > 400
}
