// The words and figures that go with the trace.
import ./climate { Phase }
import ./trace { Gap }

// A cover is in tenths of a percent.
pub fn percent(cover: Int) -> Int { (cover + 5) / 10 }

pub fn finding(widest_gap: Gap?) -> Text {
  gap = widest_gap
    else return "Lower the rain and then raise it. Does the grass come back the way that it went?"

  "At {gap.rainfall} mm, grass covered {percent(gap.in_decline)}% in decline, "
    + "but only {percent(gap.in_recovery)}% in recovery."
}

pub table describe(phase: Phase) -> Str {
  :waiting    => "The rain is on its way"
  :drying     => "The rain is failing"
  :recovering => "The rain is returning"
  :settling   => "The rain is settling"
}

test "the finding compares the two lines where they're furthest apart" {
  expect finding(Gap { rainfall: 490, in_decline: 316, in_recovery: 24 })
    == "At 490 mm, grass covered 32% in decline, but only 2% in recovery."
}
