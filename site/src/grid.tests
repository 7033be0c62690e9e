const grid = Grid { columns: 4, rows: 3 }

test "a plot in the middle has a neighbor on each side" {
  expect Side.all.map(side => grid.beside(5, side)) == [4, 6, 1, 9]
}

test "the plain doesn't wrap around at its edges" {
  expect Side.all.map(side => grid.beside(3, side)) == [2, 3, 3, 7]
  expect Side.all.map(side => grid.beside(8, side)) == [8, 9, 4, 8]
  expect grid.plot_at(4, 0) is none
  expect grid.plot_at(3, 2) == 11
}
