// A trip that hasn't happened, and what would come of it.
import ./calendar { Hour, shift_hours }
import ./forecast { Forecast }
import ./outages { Fix }
import ./reserves { Reserve }
import ./route { Customer, Station }
import ./run { Run }
import ./schedule { Schedule }
import ./shift { Shift }

// `run` has reached the hour at which the station stops, and `forecast` doesn't know that it will.
pub type Mishap {
  pub readonly station: Station,
  pub readonly run: Run,
  pub readonly forecast: Forecast,
  pub readonly schedule: Schedule,
  pub readonly reserve: Reserve,
} where run.now() < shift_hours

// The shift's schedule runs until `at` on what's known now, so the script's news never comes into
// it. It's none if the station is already stopped then.
pub fn suppose(shift: Shift, station: Station, at: Hour) -> Mishap? {
  require shift.now() <= at
  claim (result is none) == (shift.forecast.top_load(station, at) == 0)
  claim if result is some(mishap) {
    mishap.run.now() == at
      and mishap.run.readings[..shift.now()] == shift.run.readings
      and (mishap.station, mishap.reserve) == (station, shift.reserve)
      and identical(mishap.forecast, shift.forecast)
      and mishap.schedule == shift.schedule
  }

  (forecast, schedule) = (shift.forecast, shift.schedule)
  if forecast.top_load(station, at) == 0 { return none }
  var run = copy shift.run
  for hour in shift.now()..at { run.advance(forecast, schedule.hours[hour]) }
  Mishap { station, run, forecast, schedule, reserve: shift.reserve }
}

// The forecast once the station has stopped, with no fix ordered.
pub fn Mishap.tripped(self) -> Forecast {
  var forecast = copy @forecast
  _ = forecast.trip(@station, @run.now())
  forecast
}

// The forecast once the station has stopped, and a fix has been ordered at once.
pub fn Mishap.mended(self, fix: Fix) -> Forecast {
  @tripped().assuming_fix(@station, fix, @run.now())
}

// The whole hours that go by before anyone gets less for a trip, and who then does.
pub data Lasting { hours: Int, customers: List<Customer> }

// How long the line lasts if the station stays stopped and nothing is changed. It's none if that's
// the whole shift.
pub fn Mishap.lasting(self) -> Lasting? {
  spec without_trip = @run.project(@forecast, @schedule)
  spec with_trip = @run.project(@tripped(), @schedule)
  spec until = if result is some(found) { @run.now() + found.hours } else { shift_hours }
  claim every hour in @run.now()..until {
    every customer: Customer { not gets_less(with_trip, without_trip, customer, hour) }
  }

  claim if result is some(found) {
    found.hours >= 0 and not found.customers.is_empty() and every customer: Customer {
      found.customers.has(customer) == gets_less(with_trip, without_trip, customer, until)
    }
  }

  (usual, stopped) = (@run.project(@forecast, @schedule), @run.project(@tripped(), @schedule))
  for hour in @run.now()..shift_hours {
    (due, given) = (usual.readings[hour].flows.delivered, stopped.readings[hour].flows.delivered)
    customers = Customer.all.filter(customer => given.of(customer) < due.of(customer))
    if not customers.is_empty() { return Lasting { hours: hour - @run.now(), customers } }
  }

  none
}

spec fn gets_less(run: Run, other: Run, customer: Customer, hour: Int) -> Bool {
  0 <= hour < min(run.now(), other.now())
    and run.readings[hour].flows.delivered.of(customer)
      < other.readings[hour].flows.delivered.of(customer)
}
