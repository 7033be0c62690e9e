// Each day's row is different, so one that's kept in the wrong place would show.
fn row_for(day: Size) -> Row {
  Row {
    day,
    conditions: Conditions { rainfall: 640, slope: 75 },
    tally: Tally { green_mine: day + 3, green_control: day + 1, gained: 7, lost: 5 },
  }
}

table gap_on(day: Size) -> Size {
  0..=5999        => 30
  6000..=11_999   => 60
  12_000..=23_999 => 120
  24_000..=47_999 => 240
  else            => 480
}

test "the record keeps every 30th day, and half as many each time that it fills" {
  var record = Record(row_for(0))
  for day in 1..=50_000 {
    if day == record.next_day() { record.add(row_for(day)) }
    if day % 1000 is 0 | 999 {
      expect record.rows == List.filled_by(day / gap_on(day) + 1, k => row_for(k * gap_on(day)))
    }
  }
}

expect to_csv([row_for(0), row_for(12_000)]) == """
  day,rain_mm,slope_percent,green_mine,green_control,gained,lost
  0,640,1.5,3,1,7,5
  12000,640,1.5,12003,12001,7,5

  """

fn scale_for(day: Size, green_mine: Size, green_control: Size) -> (Int, Int, Int) {
  scale = scale_of([
    Row { ..row_for(day), tally: Tally { green_mine, green_control, gained: 0, lost: 0 } },
  ])
  (scale.least, scale.most, scale.years)
}

// The plain has 18,816 plots.
test scale_for {
  0, 7673, 7673     => (40, 41, 1)
  365, 451, 7673    => (2, 41, 1)
  366, 9408, 4704   => (25, 50, 2)
  6000, 0, 0        => (0, 1, 17)
  0, 9408, 9408     => (50, 51, 1)
  0, 18_816, 18_816 => (99, 100, 1)
}
