// The plain is a grid of square plots. They're numbered in rows, from the top of the slope down.

pub type Span = Int where 1 <= it <= 1024
pub type Side = west | east | north | south

pub data Grid { columns: Span, rows: Span }

pub fn Grid.size(self) -> Size { @columns * @rows }

pub fn Grid.column_of(self, plot: Size) -> Size { plot % @columns }

pub fn Grid.row_of(self, plot: Size) -> Size { plot / @columns }

// The plot in this column and row, or none if that's off the plain.
pub fn Grid.plot_at(self, column: Int, row: Int) -> Size? {
  claim (result is not none) == (0 <= column < @columns and 0 <= row < @rows)
  claim if result is some(plot) {
    plot < @size() and @column_of(plot) == column and @row_of(plot) == row
  }

  if 0 <= column < @columns and 0 <= row < @rows { row * @columns + column } else { none }
}

// Whether two plots are the same one, or share a side.
pub spec fn Grid.are_near(self, a: Size, b: Size) -> Bool {
  (@column_of(a) - @column_of(b)).abs() + (@row_of(a) - @row_of(b)).abs() <= 1
}

// Whether two plots are the same one, or share a side or a corner.
pub spec fn Grid.touch(self, a: Size, b: Size) -> Bool {
  (@column_of(a) - @column_of(b)).abs() <= 1 and (@row_of(a) - @row_of(b)).abs() <= 1
}

// How many plots touch this one, counting itself. That's nine, or fewer at an edge.
pub spec fn Grid.count_touching(self, plot: Size) -> Int {
  (column, row) = (@column_of(plot), @row_of(plot))
  across = 1 + (if column > 0 { 1 } else { 0 }) + (if column < @columns - 1 { 1 } else { 0 })
  across + (if row > 0 { across } else { 0 }) + (if row < @rows - 1 { across } else { 0 })
}

// The sum of `amounts` over a plot and those to its west and east.
pub spec fn Grid.total_across(self, amounts: [Size], plot: Size) -> Int {
  require plot < @size() == amounts.size

  amounts[plot]
    + (if @column_of(plot) > 0 { amounts[plot - 1] } else { 0 })
    + (if @column_of(plot) < @columns - 1 { amounts[plot + 1] } else { 0 })
}

// The same, over a plot and the eight around it.
pub spec fn Grid.total_touching(self, amounts: [Size], plot: Size) -> Int {
  require plot < @size() == amounts.size

  @total_across(amounts, plot)
    + (if plot >= @columns { @total_across(amounts, plot - @columns) } else { 0 })
    + (if plot + @columns < @size() { @total_across(amounts, plot + @columns) } else { 0 })
}

// The next plot on this side. At the edge of the plain there's none, so it's the plot itself.
pub fn Grid.beside(self, plot: Size, side: Side) -> Size {
  require plot < @size()
  claim result < @size() and @are_near(plot, result)

  match side {
    :west if @column_of(plot) > 0 => plot - 1
    :east if @column_of(plot) < @columns - 1 => plot + 1
    :north if plot >= @columns => plot - @columns
    :south if plot + @columns < @size() => plot + @columns
    else => plot
  }
}
