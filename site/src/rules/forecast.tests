// An ordinary three days, which the line can supply with ease.
pub fn mild() -> Forecast {
  Forecast { weather: Weather { mean: 7 }, border: Orders.flat(400), power: Orders.flat(120) }
}

test "a trip stops only its own station, and takes one fix" {
  var forecast = mild()
  expect not forecast.mend(:brook, :repair, 3)
  expect forecast.trip(:brook, 4) and not forecast.trip(:brook, 5)
  expect Station.all.map(station => forecast.top_load(station, 4)) == [100, 0, 100]
  expect forecast.needs_fix(:brook) and not forecast.needs_fix(:ashby)

  expect forecast.mend(:brook, :repair, 6) and not forecast.mend(:brook, :spare, 6)
  expect not forecast.needs_fix(:brook)
  expect forecast.top_load(:brook, 10) == 0 and forecast.top_load(:brook, 11) == 100
}

test "a spare unit can trip too" {
  var forecast = mild()
  expect forecast.trip(:crag, 4) and forecast.mend(:crag, :spare, 4)
  expect forecast.trip(:crag, 8) and forecast.mend(:crag, :repair, 8)
  expect [7, 8, 12, 13, 19].map(hour => forecast.top_load(:crag, hour)) == [65, 0, 0, 100, 100]
}

type Step = wait(u8) | trip(Station) | mend(Station, Fix)

test "a fix gives its station the same loads, whatever came before" (steps: List<Step>) {
  var forecast = mild(), now = 0
  for step in steps {
    match step {
      :wait(hours) => now = min(now + hours % 8, 71)
      :trip(station) => _ = forecast.trip(station, now)
      :mend(station, fix) => {
        _ = forecast.trip(station, now)
        if not forecast.mend(station, fix, now) { continue }
        for hour in now..72 {
          expect forecast.top_load(station, hour) == match (fix, hour - now) {
            (:repair, 0..=4) | (:spare, 0) => 0
            (:spare, 1..=14) => 65
            else => 100
          }
        }
      }
    }
  }
}

test "a fix that's assumed goes to its own station, and any other that's stopped gets its spare" {
  var forecast = mild()
  expect forecast.trip(:ashby, 10) and forecast.trip(:crag, 10)
  assumed = forecast.assuming_fix(:ashby, :repair, 10)
  expect assumed.awaiting_fix() is none
  expect Station.all.map(station => Int(assumed.top_load(station, 12))) == [0, 100, 65]
}
