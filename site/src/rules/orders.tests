test "a revision at 14:00 falls wholly on the ten hours that remain" {
  var orders = Orders.flat(400)
  orders.revise(:monday, 14, 10_800, 5600)
  expect orders.hourly[..14].all(rate => rate == 400)
  expect orders.hourly[14..24].all(rate => rate == 520)
  expect orders.hourly[24..].all(rate => rate == 400)
}

test "a day that hasn't begun is revised whole" {
  var orders = Orders.flat(400)
  orders.revise(:tuesday, 14, 12_000, 0)
  expect orders.hourly[24..48].all(rate => rate == 500)
  expect orders.total(:monday) == 9600 and orders.total(:wednesday) == 9600
}

test "a second revision keeps the hours that ran under the first" {
  var orders = Orders.flat(400)
  orders.revise(:monday, 14, 10_800, 0)
  orders.revise(:monday, 22, 10_000, 0)
  expect orders.hourly[20..24] == [520, 520, 120, 120]
}

test "an order that can't be kept is refused, with the nearest that can" {
  var orders = Orders.flat(400)
  expect orders.revise(:monday, 14, 5599, 5000) fails :below(5600)
  expect orders.revise(:monday, 14, 5800, 6000) fails :below(6000)
  expect orders.revise(:monday, 14, 11_601, 0) fails :above(11_600)
  expect orders.revise(:monday, 24, 9600, 0) fails :day_over
  expect orders == Orders.flat(400)
}

test "the remaining hours differ by a tonne at most" (now: calendar.Hour, extra: u16) {
  day = calendar.day_of(now)
  var orders = Orders.flat(400)
  total = (now - day.start) * 400 + Int(extra) % ((day.end() - now) * 600 + 1)
  orders.revise(day, now, total, 0)
  remaining = orders.hourly[now..day.end()]
  expect remaining.all(a => remaining.all(b => a - b <= 1))
}

test "a day counts as moved from until it's over, and a revision doesn't make it so" {
  var orders = Orders.flat(400)
  orders.revise(:tuesday, 14, 9000, 0)
  for _ in 0..2 { orders.move(:monday, :tuesday, 14, 300, 5600) }
  expect Day.all.map(day => orders.total(day)) == [9000, 9600, 9600]
  expect orders.days_moved_from(23) == [Day.monday] and orders.days_moved_from(24) == []
}
