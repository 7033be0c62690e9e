// The chart of both plains' cover against the years of an experiment.
import ./land { whole_plain }
import ./record { Row, Scale }
import ./runoff { days_in_year }

// The corners of the plotted area, in the chart's own units.
const left = 32.0
const right = 284.0
const top = 8.0
const bottom = 78.0

pub view RecordChart(rows: [Row]) {
  live scale = record.scale_of(rows)

  <svg viewBox="0 0 290 96" role="img" aria-label="Both plains' cover against years">
    <Axes scale={@scale}/>
    <polyline class="control" points={points(rows, @scale, row => row.tally.green_control)}/>
    <polyline class="mine" points={points(rows, @scale, row => row.tally.green_mine)}/>
  </svg>
}

view Axes(scale: Scale) {
  <g class="axes">
    for (percent, y) in [(scale.least, bottom), (scale.most, top)] key y == top {
      <line x1={left} x2={right} y1={y} y2={y}/>
      <text x={left - 5.0} y={y + 3.5} text-anchor="end">"{percent}%"</text>
    }
    <text x={left} y={bottom + 15.0} text-anchor="middle">"0"</text>
    <text x={right} y={bottom + 15.0} text-anchor="end">
      {scale.years.with_noun("year", "years")}
    </text>
  </g>
}

// A line of one point isn't drawn, so a lone row is given twice, which makes a dot.
fn points(rows: [Row], scale: Scale, green: fn(Row) -> Size) -> Text {
  line = rows.map(row => point(row.day, green(row), scale)).join(" ")
  if rows.size == 1 { "{line} {line}" } else { line }
}

fn point(day: Size, green: Size, scale: Scale) -> Text {
  percent = F64(green) * 100.0 / F64(whole_plain.size())
  x = left + (right - left) * F64(day) / F64(scale.years * days_in_year)
  y = bottom - (bottom - top) * (percent - F64(scale.least)) / F64(scale.most - scale.least)
  "{x.to_fixed(1)},{y.to_fixed(1)}"
}
