import ./grid { Grid }
import ./plain { Conditions }

const field = Grid { columns: 60, rows: 30 }
const wet = Conditions { rainfall: 900, slope: 0 }

fn meadow() -> Plain {
  var plain = Plain(field)
  for plot in 0..field.size() { plain.sow(plot, 6) }
  for _ in 0..365 { plain.pass_day(wet) }
  plain
}

fn Herd.pass_days(edit self, edit plain: Plain, days: Size) {
  for _ in 0..days {
    plain.pass_day(wet)
    @pass_day(edit plain)
  }
}

fn millimeters_of_grass(plain: Plain, place: Vec2) -> Size {
  plots = land.plots_within(field, place, 4)
  plots.sum(plot => plain.sward.grass[plot]) / plots.size / millimeter
}

test "called goats graze their patch bare, and leave the grass on the way" {
  var plain = meadow(), herd = Herd(vec2(8, 15))
  herd.call_to(vec2(50, 15))
  herd.pass_days(edit plain, 120)
  expect herd.goats.all(goat => (goat.at - vec2(50, 15)).length() < reach)
  expect millimeters_of_grass(plain, vec2(50, 15)) < 2
  expect millimeters_of_grass(plain, vec2(29, 15)) > 25

  herd.pass_days(edit plain, 200)
  expect herd.mood == :ambling
}

test "goats that are left alone do the grass little harm" {
  var plain = meadow(), herd = Herd(vec2(30, 15))
  herd.pass_days(edit plain, 160)
  expect millimeters_of_grass(plain, vec2(30, 15)) > 25
}

test "goats that are called off the plain stop at its edge" (x: i16, y: i16) {
  var plain = Plain(field), herd = Herd(vec2(30, 15))
  herd.call_to(vec2(F32(x), F32(y)))
  for _ in 0..80 { herd.pass_day(edit plain) }
  expect herd.goats.all(goat => 0 < goat.at.x < 60 and 0 < goat.at.y < 30)
}
