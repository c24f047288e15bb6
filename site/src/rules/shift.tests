import ./weather { Front }

fn Shift.run_until(edit self, time: Time) {
  while @now() < time { @advance() }
}

fn news(shift: Shift) -> List<(Int, News)> { shift.log.map(entry => (Int(entry.at), entry.news)) }

// The tonnes that each refusal in the log turned down, why, and the total that it left.
fn refusals(shift: Shift) -> List<(Int, Limit, Int)> {
  shift.log.filter_map(entry => {
    if entry.news is :refused(it) { some((it.refused, it.limit, it.total)) } else { none }
  })
}

test "news comes at its hour, and a revision falls on the hours after it" {
  var shift = Shift(:first_frost)
  shift.run_until(8)
  expect shift.log == []
  shift.advance()
  expect news(shift) == [(9, :revised(:border, :monday, 10_800, 11_250))]
  expect shift.forecast.border.hourly[7..11] == [450, 450, 480, 480]
  shift.run_until(24)
  expect news(shift).last() == some((24, :day_closed(:monday, 450_000)))
}

test "nothing can be done to the hours that have gone" {
  var shift = Shift(:first_frost)
  shift.run_until(30)
  shift.set(:ashby, 10, 28, 32)
  expect shift.schedule.hours[28..33].map(setting => setting.get(:ashby)) == [86, 86, 10, 10, 86]
  expect not shift.add(:front(Front { from: 29, until: 40, degrees: 5 }))
  expect shift.added == []
  before = copy shift.forecast
  expect shift.add(:change(:border, :monday, 500)) and shift.forecast == before
  expect refusals(shift) == [(500, :day_over, 11_250)]
}

test "a mended station is reported when it's whole again" {
  var shift = Shift(:tired_machines)
  shift.run_until(8)
  expect shift.add(:mend(:crag, :repair))
  shift.run_until(13)
  expect news(shift).last() == some((13, :restored(:crag)))
}

test "a cut is reported once, when it begins" {
  var shift = Shift(:first_frost)
  shift.set(:power, 50, 2, 6)
  shift.run_until(8)
  expect news(shift) == [(3, :went_short(:power))]
}

test "any surprise runs to its end, and then stays there" (seed: Int) {
  var shift = Shift(:surprise, seed)
  shift.run_until(72)
  over = copy shift
  shift.advance()
  expect not shift.add(:trip(:ashby)) and shift == over
}
