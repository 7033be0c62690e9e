const field = Grid { columns: 5, rows: 5 }
const middle = 12
const no_hollows: [Size; 25] = [0; 25]

fn even_slope() -> List<Ground> {
  List.filled(field.size(), Ground { fall_east: 0, fall_south: 1000, porosity: 100 })
}

fn puddle(plot: Size) -> Water {
  var water = Water(field)
  water.rain_on(plot, 100_000)
  water
}

test "a year's rain is the rainfall" {
  var water = Water(Grid { columns: 1, rows: 1 })
  for _ in 0..days_in_year { rain(edit water, 730) }
  expect water.surface == [730 * millimeter]
}

test "on level ground a puddle spreads the same in every direction, and none leaves" {
  var water = puddle(middle)
  for _ in 0..3 { flow(edit water, even_slope(), no_hollows, 0) }
  expect [11, 13, 7, 17].all(plot => water.surface[plot] == water.surface[11] > 0)
  expect water.gone_downhill == 0
}

test "on a slope a puddle slides south, and in the end it's gone downhill" {
  var water = puddle(middle)
  flow(edit water, even_slope(), no_hollows, 100)
  expect (water.surface[7], water.surface[17]) == (3000, 13_000)

  for _ in 0..200 { flow(edit water, even_slope(), no_hollows, 100) }
  expect water.gone_downhill > 99_900
}

test "water slides sideways where the ground falls that way" {
  var water = puddle(middle)
  flow(
    edit water,
    List.filled(25, Ground { fall_east: -1000, fall_south: 0, porosity: 100 }),
    no_hollows,
    100,
  )
  expect (water.surface[11], water.surface[13]) == (13_000, 3000)
}

test "rain sinks in beside roots, and stays on top of the crust" {
  var water = Water(Grid { columns: 2, rows: 1 })
  for plot in 0..2 { water.rain_on(plot, 100_000) }
  soak_and_dry(edit water, even_slope(), [0, 100 * millimeter], no_hollows)
  expect water.soil == [672, 11_232]
}

test "with no rain, the ground dries out completely" {
  var water = puddle(middle)
  for _ in 0..2000 {
    soak_and_dry(edit water, even_slope(), List.filled(25, 0), no_hollows)
  }

  expect water.evaporated == 100_000
}

test "below the shelf, the land falls toward the south everywhere" {
  expect land.survey(land.whole_plain)[168 * 30..].all(ground => ground.fall_south > 0)
}

test "a hollow keeps what runs into it, and spills only what's over its brim" {
  var water = puddle(middle), depths = List.filled(25, Size(0))
  depths[middle] = 60_000
  for _ in 0..200 { flow(edit water, even_slope(), depths, 100) }
  expect 60_000 <= water.surface[middle] < 60_010
}
