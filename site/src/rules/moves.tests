import ./route { Customer }

fn cut(customer: Customer, day: Day, kg: Int) -> Shortfall {
  Shortfall { customer, day, kg, first: day.end() - 1, last: day.end() - 1 }
}

test "a cut is offered as it's listed, rounded up, or as far as the next day has room" {
  shift = Shift(:first_frost)
  expect offer(shift, cut(:border, :monday, 1)) == some(:send(1, :tuesday))
  expect offer(shift, cut(:border, :tuesday, 1_300_001)) == some(:send(1301, :wednesday))
  expect offer(shift, cut(:border, :tuesday, 3_601_000)) == some(:send(3600, :wednesday))
}

test "only a cut of Monday's or Tuesday's border total gets an offer" {
  other = each(cut(:homes, :monday, 9), cut(:power, :tuesday, 9), cut(:border, :wednesday, 9))
  expect offer(Shift(:first_frost), other) == none
}

test "if nothing can be moved, the offer says which day stands in the way" {
  var shift = Shift(:first_frost)
  shift.set(:border, 0, 0, 72)
  for _ in 0..4 { shift.advance() }
  expect shift.add(:change(:border, :monday, -9000))
  expect offer(shift, cut(:border, :monday, 9)) == some(:spent)
  expect shift.add(:move(:tuesday, 3600))
  expect offer(shift, cut(:border, :tuesday, 9)) == some(:full(:wednesday))
}
