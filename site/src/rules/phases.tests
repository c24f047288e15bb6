import ./forecast { mild }
import ./run { fresh }
import ./schedule { Schedule }

test "the phases cover the hours ahead, and each ends at its fullest or its emptiest" (
  schedule: Schedule,
  now: Time,
) {
  projection = fresh().project(mild(), schedule)
  var reached = now, previous: Trend? = none
  for phase in since(projection, now) {
    expect phase.from == reached and phase.trend != previous
    expect phase.kg == projection.readings[phase.from..phase.until].sum(it => it.flows.surplus())
    for hour in phase.from..phase.until {
      rise = projection.line_at(phase.until).stored() - projection.line_at(hour).stored()
      if phase.trend == :pack { expect rise > 0 }
      if phase.trend == :draw { expect rise < 0 }
      if phase.trend == :hold { expect rise.abs() < 800_000 }
    }

    (reached, previous) = (phase.until, some(phase.trend))
  }

  expect reached == 72
}
