import ./weather { Front }

fn Shift.run_until(edit self, time: Time) {
  while @now() < time { @advance() }
}

fn news(shift: Shift) -> List<(Int, News)> { shift.log.map(entry => (Int(entry.at), entry.news)) }

// The tonnes that each refusal in the log turned down, why, and the total that it left.
fn refusals(shift: Shift) -> List<(Int, Limit, Int)> {
  shift.log.filter_map(entry => {
    if entry.news is :refused(it) { some((it.refused, it.limit, it.total)) } else { none }
  })
}

test "news comes at its hour, and a revision falls on the hours after it" {
  var shift = Shift(:first_frost)
  shift.run_until(8)
  expect shift.log == []
  shift.advance()
  expect news(shift) == [(9, :revised(:border, :monday, 10_800, 11_250))]
  expect shift.forecast.border.hourly[7..11] == [450, 450, 480, 480]
  shift.run_until(24)
  expect news(shift).last() == some((24, :day_closed(:monday, 450_000)))
}

test "an order can't be cut below what has already crossed" {
  var shift = Shift(:tired_machines)
  shift.set(:border, 500, 0, 72)
  shift.run_until(4)
  expect shift.add(:change(:border, :monday, -10_000))
  expect shift.add(:change(:border, :monday, -1))
  expect refusals(shift) == [(-1200, :delivered, 2000), (-1, :delivered, 2000)]
  expect shift.log.size == 2 and not shift.add(:change(:border, :monday, 0))
}

test "a revision of any size stops at what the meter can pass, and touches no other order" {
  var shift = Shift(:tired_machines)
  shift.run_until(4)
  expect shift.add(:change(:power, :monday, Int.max_value()))
  expect shift.add(:change(:border, :tuesday, Int.min_value()))

  // 4 × 150 + 20 × 600
  expect Day.all.map(day => shift.forecast.power.total(day)) == [12_600, 3600, 3600]
  expect Day.all.map(day => shift.forecast.border.total(day)) == [10_800, 0, 10_800]
}

test "the border's valve opens again if the order is raised after it has closed" {
  var shift = Shift(:tired_machines)
  expect shift.add(:change(:border, :monday, -10_300))
  shift.run_until(3)
  expect shift.add(:change(:border, :monday, 470))
  shift.run_until(6)
  expect shift.run.readings.map(reading => Int(reading.flows.delivered.border))
    == [450_000, 50_000, 0, 450_000, 20_000, 0]
}

fn totals(shift: Shift) -> List<Int> { Day.all.map(day => shift.forecast.border.total(day)) }

test "a move is one piece of news, and falls on the hours that remain of both days" {
  var shift = Shift(:tired_machines)
  shift.run_until(4)
  expect shift.add(:move(:monday, 1200))
  move = Move { tonnes: 1200, from: :monday, to: :tuesday, from_total: 9600, to_total: 12_000 }
  expect news(shift) == [(4, :moved(move))]
  expect shift.forecast.border.hourly
    == List.filled(4, 450) + List.filled(20, 390) + List.filled(24, 500) + List.filled(24, 450)

  expect shift.add(:move(:tuesday, 300))
  expect totals(shift) == [9600, 11_700, 11_100] and shift.tonnes_moved() == 1500
}

test "a move stops at 14,400 t, at what the hours gone ordered, and at what has crossed" {
  // The first fills Tuesday, and the others leave Monday with 4 × 450 and with 4 × 500.
  (flow, tuesday, most) = each((450, 11_000, 3400), (0, 1000, 9000), (500, 1000, 8800))
  var shift = Shift(:tired_machines)
  shift.set(:border, flow, 0, 72)
  shift.run_until(4)
  expect shift.add(:change(:border, :tuesday, tuesday - 10_800))
  expect shift.movable(:monday) == most and shift.add(:move(:monday, Int.max_value()))
  expect totals(shift) == [10_800 - most, tuesday + most, 10_800] and shift.tonnes_moved() == most
  expect shift.movable(:monday) == 0 and not shift.add(:move(:monday, 1))
}

test "nothing is moved from a day that has gone, past the shift's end, or back a day" {
  var shift = Shift(:first_frost)
  shift.run_until(24)
  before = copy shift
  (day, tonnes) = each(
    (Day.monday, 100),
    (Day.wednesday, 100),
    (Day.tuesday, 0),
    (Day.tuesday, -100),
    (Day.tuesday, Int.min_value()),
  )

  expect not shift.add(:move(day, tonnes)) and shift == before
}

test "nothing can be done to the hours that have gone" {
  var shift = Shift(:first_frost)
  shift.run_until(30)
  shift.set(:ashby, 10, 28, 32)
  expect shift.schedule.hours[28..33].map(setting => setting.get(:ashby)) == [86, 86, 10, 10, 86]
  expect not shift.add(:front(Front { from: 29, until: 40, degrees: 5 }))
  expect shift.added == []
  before = copy shift.forecast
  expect shift.add(:change(:border, :monday, 500)) and shift.forecast == before
  expect refusals(shift) == [(500, :day_over, 11_250)]
}

test "a mended station is reported when it's whole again" {
  var shift = Shift(:tired_machines)
  shift.run_until(8)
  expect shift.add(:mend(:crag, :repair))
  shift.run_until(13)
  expect news(shift).last() == some((13, :restored(:crag)))
}

test "a cut is reported once, when it begins" {
  var shift = Shift(:first_frost)
  shift.set(:power, 50, 2, 6)
  shift.run_until(8)
  expect news(shift) == [(3, :went_short(:power))]
}

test "any surprise runs to its end, and then stays there" (seed: Int) {
  var shift = Shift(:surprise, seed)
  shift.run_until(72)
  over = copy shift
  shift.advance()
  expect not shift.add(:trip(:ashby)) and shift == over
}
