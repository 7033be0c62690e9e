fn bare_world() -> World { World { plain: Plain(whole_plain) } }

test "the grass comes back from a drought, but needs more rain than it did to hold on" {
  set_time_limit(8m)
  var world = World()
  world.obey(:start_drought)
  while world.readings().drought != :settling {
    for _ in 0..30 { world.pass_day() }
  }

  chart = world.readings().chart
  gap = chart.widest_gap else panic("the two lines should differ")
  expect gap.in_decline - gap.in_recovery > 150
  expect chart.decline[0].cover < 30 and chart.now.cover > 400
}

test "seed falls within the sower's reach, even at the edge of the plain" {
  for place in [Vec2 { x: 150, y: 4 }, Vec2 { x: -2, y: 111 }] {
    var world = bare_world()
    world.obey(:sow(place))
    expect world.plain.sward.seeds.sum() > 0
    for plot, seeds in world.plain.sward.seeds {
      expect seeds == 0 or (land.center_of(whole_plain, plot) - place).length() <= sowing_reach
    }
  }
}

test "a plain with no seed is dead, and sowing it makes it dormant" {
  var world = bare_world()
  expect world.readings().life == :dead
  world.obey(:sow(vec2(80, 50)))
  expect world.readings().life == :dormant
}
