fn lasts(shift: Shift, station: Station, at: Hour) -> Lasting? {
  (suppose(shift, station, at) else panic("the station should be running")).lasting()
}

test "each station's trip runs the line out at its own hour, for its own customers" {
  shift = Shift(:first_frost)
  expect lasts(shift, :ashby, 0) == Lasting { hours: 5, customers: [:homes, :border] }
  expect lasts(shift, :brook, 0) == Lasting { hours: 6, customers: [:border] }
  expect lasts(shift, :crag, 0) == Lasting { hours: 1, customers: [:border] }
}

test "a station that's stopped has nothing to trip until it's back" {
  var shift = Shift(:first_frost)
  expect shift.add(:trip(:crag)) and shift.add(:mend(:crag, :repair))
  expect suppose(shift, :crag, 4) is none and suppose(shift, :crag, 5) is not none
}

test "news that's yet to come has no part in the answer" {
  var shift = Shift(:moving_target)
  for _ in 0..14 { shift.advance() }
  expect lasts(shift, :brook, 20) == Lasting { hours: 3, customers: [:border] }
  shift.advance()
  expect lasts(shift, :brook, 20) == Lasting { hours: 11, customers: [:border] }
}

test "a customer who would go short anyway doesn't count, so the line may last the shift" {
  var shift = Shift(:moving_target)
  shift.set(:power, 50, 0, 72)
  expect lasts(shift, :ashby, 71) is none
}
