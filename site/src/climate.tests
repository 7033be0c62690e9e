fn climate_of(rainfall: Rainfall) -> Climate { Climate(Conditions { rainfall, slope: 50 }) }

fn Climate.pass_days(edit self, days: Size) {
  for _ in 0..days { @pass_day() }
}

test "the slope changes at once, and the rain follows by 2 mm a day" {
  var climate = climate_of(600)
  climate.set_rainfall(495)
  climate.set_slope(10)
  climate.pass_day()
  expect climate.now == Conditions { rainfall: 598, slope: 10 }

  climate.pass_days(60)
  expect climate.now.rainfall == 495
}

test "a drought falls to 100 mm, rises to 900 and settles where it began" {
  var climate = climate_of(600)
  climate.start_drought()
  climate.pass_days(500 * 3)
  expect climate.now.rainfall == 100 and climate.phase() == :recovering
  climate.pass_days(800 * 3)
  expect climate.now.rainfall == 900 and climate.phase() == :settling
  climate.pass_days(300 * 3)
  expect climate.now.rainfall == 600 and climate.phase() is none
}

test "a drought ends from any rainfall" (rainfall: Rainfall) {
  var climate = climate_of(rainfall)
  climate.start_drought()
  climate.pass_days(6000)
  expect climate.now.rainfall == rainfall and climate.phase() is none
}

test "a drought that waits goes just as one that's ordered when the rain arrives" (
  from: Rainfall,
  to: Rainfall,
) {
  var patient = climate_of(from)
  patient.set_rainfall(to)
  var early = copy patient
  early.start_drought()
  while patient.now.rainfall != to {
    expect early.phase() == :waiting and (early.now, early.aim) == (patient.now, patient.aim)
    early.pass_day()
    patient.pass_day()
  }

  patient.start_drought()
  expect early == patient
}

test "choosing the rain ends a drought, and choosing the slope doesn't" {
  (rainfall, phase) = each((600, Phase.drying), (300, Phase.waiting))
  var climate = climate_of(600)
  climate.set_rainfall(rainfall)
  climate.start_drought()
  climate.set_slope(0)
  expect climate.phase() == phase
  climate.set_rainfall(700)
  expect climate.phase() is none
}
