import ./forecast { mild }
import ./run { fresh }
import ./schedule { Schedule }

test "the dips are just the unbroken runs of hours that end under the reserve" (
  schedule: Schedule,
  since: Time,
  level_at: Time,
) {
  run = fresh().project(mild(), schedule)
  reserve = run.line_at(level_at).in_hand()
  var expected = List<Dip>()
  for hour in since..72 {
    tonnes = (run.readings[hour].line.gas.sum() - 18_000_000) / 1000
    if tonnes >= reserve { continue }
    if expected.last()?.until != hour {
      expected.push(Dip { from: hour, until: hour, least: tonnes })
    }

    edit dip = expected[expected.size - 1]
    (dip.until, dip.least) = (hour + 1, min(dip.least, tonnes))
  }

  expect dips(run, reserve, since) == expected
}
