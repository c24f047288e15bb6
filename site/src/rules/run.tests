import ./forecast { mild }

pub const usual = Setting { loads: [80, 45, 35], border: 400 }

pub fn fresh() -> Run { Run(Line.at([66, 58, 62, 56, 60, 56])) }

pub fn after(hours: Time, forecast: Forecast, setting: Setting) -> Run {
  var run = fresh()
  for _ in 0..hours { run.advance(forecast, setting) }
  run
}

test "the border's valve closes at the day's total, and opens again at midnight" {
  run = after(25, mild(), Setting { loads: [100, 70, 60], border: 500 })
  crossed = run.readings.map(reading => Int(reading.flows.delivered.border))
  expect crossed[18..] == [500_000, 100_000, 0, 0, 0, 0, 500_000]
  expect run.delivered(:border, :monday) == 9_600_000
  expect run.delivered(:border, :tuesday) == 500_000 and run.delivered(:border, :wednesday) == 0
}

test "a tripped station runs at no load, whatever it's set to" {
  var forecast = mild()
  expect forecast.trip(:brook, 1)
  run = after(2, forecast, usual)
  expect run.readings[0].loads == [80, 45, 35] and run.readings[1].loads == [80, 0, 35]
}

test "the power station takes only the share that it's allowed" {
  run = after(2, mild(), Setting { ..usual, power: 25 })
  expect run.totals().delivered.power == 60_000
}

test "what's projected is what happens" (schedule: Schedule, now: Time) {
  var run = fresh()
  for hour in 0..now { run.advance(mild(), schedule.hours[hour]) }
  expect run.project(mild(), schedule) == fresh().project(mild(), schedule)
}

test "the least in hand is taken over the ends of the hours, and not the start of the first" {
  run = after(3, mild(), Setting { ..usual, loads: [100, 70, 60] })
  expect run.start.in_hand() < run.least_in_hand(0, 3) == run.line_at(1).in_hand()
}
