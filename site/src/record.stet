// An experiment's record. It thins itself as it grows, so that its rows stay evenly spaced and few.
import csv
import ./difference { Tally }
import ./land { whole_plain }
import ./plain { Conditions }
import ./runoff

const first_gap = 30
const most_rows = 200

// `day` is counted from the start of the experiment.
pub data Row { day: Size, conditions: Conditions, tally: Tally }

// `gap` is the days from one row to the next.
pub type Record { pub readonly rows: List<Row>, pub readonly gap: Size = first_gap }
  claim every k in 0..@rows.size { @rows[k].day == k * @gap }
  claim 1 <= @rows.size <= 200
  claim @gap == 30 or (@gap > 30 and @rows.size > 100)

pub fn Record.new(first: Row) -> Record {
  proved require first.day == 0
  claim result.rows == [first] and result.gap == 30

  Record { rows: [first] }
}

pub fn Record.next_day(self) -> Size { @rows.size * @gap }

pub fn Record.add(edit self, row: Row) {
  proved require row.day == @next_day()
  claim @has_gained(row, old self)
  claim @next_day() == row.day + @gap

  @rows.push(row)
  if @rows.size > most_rows {
    @rows = List.filled_by(most_rows / 2 + 1, k => @rows[2 * k])
    @gap *= 2
  }
}

// Whether this row has been added to an earlier record. If it would be the 201st, every other row
// has gone, and the rest are as they were.
pub spec fn Record.has_gained(self, row: Row, earlier: Record) -> Bool {
  if earlier.rows.size < 200 { return @gap == earlier.gap and @rows == earlier.rows + [row] }

  @gap == 2 * earlier.gap
    and @rows.size == 101
    and @rows[100] == row
    and every k in 0..100 { @rows[k] == earlier.rows[2 * k] }
}

// A chart's axes: the covers at its bottom and top, in percent, and the years across it.
pub data Scale { least: Size, most: Size, years: Size }

spec fn Scale.has_room_for(self, green: Int) -> Bool {
  @least * whole_plain.size() <= green * 100 <= @most * whole_plain.size()
}

// The smallest scale in whole percents and years that has room for these rows.
pub fn scale_of(rows: [Row]) -> Scale {
  claim result.least < result.most and result.years > 0
  claim every row in rows {
    result.has_room_for(row.tally.green_mine) and result.has_room_for(row.tally.green_control)
  }

  greens = rows.flat_map(row => [row.tally.green_mine, row.tally.green_control])
  (fewest, most) = (greens.min() else 0, greens.max() else 0)
  least = min(fewest * 100 / whole_plain.size(), 99)
  Scale {
    least,
    most: max((most * 100).ceil_div(whole_plain.size()), least + 1),
    years: max((rows.last()?.day else 0).ceil_div(runoff.days_in_year), 1),
  }
}

pub fn to_csv(rows: [Row]) -> Text {
  var sheet = csv.Writer.for_people(',', line_ending: :lf)
  sheet.write_row([
    "day", "rain_mm", "slope_percent", "green_mine", "green_control", "gained", "lost",
  ])
  for row in rows {
    sheet.write_row([
      "{row.day}",
      "{row.conditions.rainfall}",
      runoff.fall_in_percent(row.conditions.slope),
      "{row.tally.green_mine}",
      "{row.tally.green_control}",
      "{row.tally.gained}",
      "{row.tally.lost}",
    ])
  }

  sheet.take_text()
}
