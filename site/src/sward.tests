const field = Grid { columns: 5, rows: 5 }
const middle = 12

fn moisten(edit water: Water, plot: Size, millimeters: Size) {
  water.rain_on(plot, millimeters * millimeter)
  water.soak_in(plot, millimeters * millimeter)
}

fn moist_soil(millimeters: Size) -> Water {
  var water = Water(field)
  for plot in 0..field.size() { moisten(edit water, plot, millimeters) }
  water
}

fn one_clump() -> Sward {
  var sward = Sward(field.size())
  sward.grass[middle] = 100 * millimeter
  sward
}

fn green_plots(sward: Sward) -> List<Int> {
  List.filled_by(field.size(), plot => plot).filter(plot => sward.grass[plot] > 0)
}

test "a clump spreads to the four plots beside it, and no further in a day" {
  var sward = one_clump(), water = moist_soil(20)
  sward.grow(edit water, field)
  expect green_plots(sward) == [7, 11, 12, 13, 17]
}

test "a clump drinks from the plot beside it, but not from one at its corner" {
  var sward = one_clump(), water = Water(field)
  moisten(edit water, 6, 20)
  sward.grow(edit water, field)
  expect sward.grass[middle] == 100 * millimeter

  moisten(edit water, 13, 20)
  sward.grow(edit water, field)
  expect sward.grass[middle] > 100 * millimeter
}

fn after_sowing(seeds: Seeds, soil: Size) -> Sward {
  var sward = Sward(field.size()), water = moist_soil(soil)
  sward.sow(middle, seeds)
  sward.grow(edit water, field)
  sward
}

test "a lone seed waits for wet soil, and is used up when it sprouts" {
  (waiting, sprouted) = (after_sowing(1, 22), after_sowing(1, 23))
  expect green_plots(waiting) == [] and waiting.seeds[middle] == 1
  expect green_plots(sprouted) == [middle] and sprouted.seeds[middle] == 0
}

test "thickly sown seed sprouts in drier soil" {
  expect green_plots(after_sowing(12, 11)) == []
  expect green_plots(after_sowing(12, 12)) == [middle]
}

test "grass with no water withers away to nothing" {
  var sward = one_clump()
  sward.wither()
  expect sward.grass[middle] == 94_992

  for _ in 0..200 { sward.wither() }
  expect green_plots(sward) == [] and sward.lost == 100 * millimeter
}

test "thick grass sheds a little seed, which rots once the grass has gone" {
  var sward = one_clump()
  for _ in 0..5 { sward.shed_or_rot(middle) }
  expect sward.seeds[middle] == 2

  sward.cut(middle, 100 * millimeter)
  sward.shed_or_rot(middle)
  expect sward.seeds[middle] == 1
}

test "cover counts only thick grass" {
  var sward = one_clump()
  sward.grass[0] = thick - 1
  expect sward.cover() == 40
}
