fn cut(customer: Customer, day: Day, kg: Int) -> Shortfall {
  Shortfall { customer, day, kg, first: day.end() - 1, last: day.end() - 1 }
}

test "a cut is offered as it's listed, rounded up, or as far as the next day has room" {
  shift = Shift(:first_frost)
  expect shift.offer_for(cut(:border, :monday, 1)) == some(:send(1, :tuesday))
  expect shift.offer_for(cut(:border, :tuesday, 1_300_001)) == some(:send(1301, :wednesday))
  expect shift.offer_for(cut(:border, :tuesday, 3_601_000)) == some(:send(3600, :wednesday))
}

test "only a cut of Monday's or Tuesday's border total gets an offer" {
  other = each(cut(:homes, :monday, 9), cut(:power, :tuesday, 9), cut(:border, :wednesday, 9))
  expect Shift(:first_frost).offer_for(other) == none
}

test "if nothing can be moved, the offer says which day stands in the way" {
  var shift = Shift(:first_frost)
  shift.set(:border, 0, 0, 72)
  for _ in 0..4 { shift.advance() }
  expect shift.add(:change(:border, :monday, -9000))
  expect shift.offer_for(cut(:border, :monday, 9)) == some(:spent)
  expect shift.add(:move(:tuesday, 3600))
  expect shift.offer_for(cut(:border, :tuesday, 9)) == some(:full(:wednesday))
}

fn totals(shift: Shift) -> List<Int> { Day.all.map(day => shift.forecast.border.total(day)) }

test "a move is one piece of news, and falls on the hours that remain of both days" {
  var shift = Shift(:tired_machines)
  shift.run_until(4)
  expect shift.add(:move(:monday, 1200))
  move = Move { tonnes: 1200, from: :monday, to: :tuesday, from_total: 9600, to_total: 12_000 }
  expect news(shift) == [(4, :moved(move))]
  expect shift.forecast.border.hourly
    == List.filled(4, 450) + List.filled(20, 390) + List.filled(24, 500) + List.filled(24, 450)

  expect shift.add(:move(:tuesday, 300))
  expect totals(shift) == [9600, 11_700, 11_100] and shift.tonnes_moved() == 1500
}

test "a move stops at 14,400 t, at what the hours gone ordered, and at what has crossed" {
  // The first fills Tuesday, and the others leave Monday with 4 × 450 and with 4 × 500.
  (flow, tuesday, most) = each((450, 11_000, 3400), (0, 1000, 9000), (500, 1000, 8800))
  var shift = Shift(:tired_machines)
  shift.set(:border, flow, 0, 72)
  shift.run_until(4)
  expect shift.add(:change(:border, :tuesday, tuesday - 10_800))
  expect shift.movable(:monday) == most and shift.add(:move(:monday, Int.max_value()))
  expect totals(shift) == [10_800 - most, tuesday + most, 10_800] and shift.tonnes_moved() == most
  expect shift.movable(:monday) == 0 and not shift.add(:move(:monday, 1))
}

test "nothing is moved from a day that has gone, past the shift's end, or back a day" {
  var shift = Shift(:first_frost)
  shift.run_until(24)
  before = copy shift
  (day, tonnes) = each(
    (Day.monday, 100),
    (Day.wednesday, 100),
    (Day.tuesday, 0),
    (Day.tuesday, -100),
    (Day.tuesday, Int.min_value()),
  )

  expect not shift.add(:move(day, tonnes)) and shift == before
}
