import ./forecast { mild }
import ./run { after, fresh, usual }
import ./schedule { Schedule, Setting }

test "a mild shift has no shortfall" { expect all(after(72, mild(), usual), mild()) == [] }

test "the border isn't short until its day has ended" {
  slow = Setting { ..usual, border: 390 }
  expect all(after(23, mild(), slow), mild()) == []
  expect all(after(24, mild(), slow), mild())
    == [Shortfall { customer: :border, day: :monday, kg: 240_000, first: 23, last: 23 }]
}

test "the power station is short in every hour that it's held back" {
  held = all(after(26, mild(), Setting { ..usual, power: 90 }), mild(), since: 20)
  expect held == [
    Shortfall { customer: :power, day: :monday, kg: 48_000, first: 20, last: 23 },
    Shortfall { customer: :power, day: :tuesday, kg: 24_000, first: 24, last: 25 },
  ]
  expect total_tonnes(held) == 72
  expect total_tonnes(held.map(cut => Shortfall { ..cut, kg: 1 })) == 2
}

test "two spells on one day are one cut, from the first short hour to the last" {
  var schedule = Schedule.steady(usual)
  for hour in [27, 28, 40] { schedule.hours[hour].power = 50 }
  run = fresh().project(mild(), schedule)
  expect all(run, mild())
    == [Shortfall { customer: :power, day: :tuesday, kg: 180_000, first: 27, last: 40 }]
  expect all(run, mild(), since: 29)
    == [Shortfall { customer: :power, day: :tuesday, kg: 60_000, first: 40, last: 40 }]
  expect all(run, mild(), since: 41) == []
}
