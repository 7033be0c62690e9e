// The plain is a grid of square plots. They're numbered in rows, from the top of the slope down.

pub type Span = Int where 1 <= it <= 1024
pub type Side = west | east | north | south

pub data Grid { columns: Span, rows: Span }

pub fn Grid.size(self) -> Size { @columns * @rows }

pub fn Grid.column_of(self, plot: Size) -> Size { plot % @columns }

pub fn Grid.row_of(self, plot: Size) -> Size { plot / @columns }

// The plot in this column and row, or none if that's off the plain.
pub fn Grid.plot_at(self, column: Int, row: Int) -> Size? {
  claim (result is not none) == (0 <= column < @columns and 0 <= row < @rows)
  claim if result is some(plot) {
    plot < @size() and @column_of(plot) == column and @row_of(plot) == row
  }

  if 0 <= column < @columns and 0 <= row < @rows { row * @columns + column } else { none }
}

// Whether two plots are the same one, or share a side.
pub spec fn Grid.are_near(self, a: Size, b: Size) -> Bool {
  (@column_of(a) - @column_of(b)).abs() + (@row_of(a) - @row_of(b)).abs() <= 1
}

// The next plot on this side. At the edge of the plain there's none, so it's the plot itself.
pub fn Grid.beside(self, plot: Size, side: Side) -> Size {
  require plot < @size()
  claim result < @size() and @are_near(plot, result)

  match side {
    :west if @column_of(plot) > 0 => plot - 1
    :east if @column_of(plot) < @columns - 1 => plot + 1
    :north if plot >= @columns => plot - @columns
    :south if plot + @columns < @size() => plot + @columns
    else => plot
  }
}
