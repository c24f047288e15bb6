// Gas that was due and wasn't delivered. Homes and the power station need theirs in the hour that
// they want it, while the border is owed only a total, which falls due in a day's last hour.
import ./calendar { Day, Hour, Time, day_of }
import ./forecast { Forecast }
import ./route { Customer }
import ./run { Run }

// What one customer goes without on one day, from its first short hour to its last.
pub data Shortfall { customer: Customer, day: Day, kg: Int, first: Hour, last: Hour }

// The kilograms that fell due in an hour that has run, and didn't arrive.
pub fn missed(run: Run, forecast: Forecast, customer: Customer, hour: Hour) -> Int {
  require hour < run.now()

  if customer != :border {
    delivered = run.readings[hour].flows.delivered.of(customer)
    return max(0, forecast.wanted_kg(customer, hour) - Int(delivered))
  }

  day = day_of(hour)
  if hour + 1 < day.end() { return 0 }
  max(0, forecast.agreed_kg(day) - run.delivered(:border, day))
}

// What a customer missed on a day, in the hours from `since` on.
pub fn on_day(
  run: Run,
  forecast: Forecast,
  customer: Customer,
  day: Day,
  since: Time,
) -> Shortfall? {
  var found: Shortfall? = none
  for hour in max(since, day.start)..min(day.end(), run.now()) {
    kg = missed(run, forecast, customer, hour)
    if kg == 0 { continue }
    found = Shortfall {
      customer,
      day,
      kg: (found?.kg else 0) + kg,
      first: found?.first else hour,
      last: hour,
    }
  }

  found
}

// Every shortfall in the hours from `since` on, day by day.
pub fn all(run: Run, forecast: Forecast, since: Time = 0) -> List<Shortfall> {
  var found = List<Shortfall>()
  for day in Day.all {
    for customer in Customer.all {
      if on_day(run, forecast, customer, day, since) is some(shortfall) { found.push(shortfall) }
    }
  }

  found
}

pub fn total_kg(shortfalls: [Shortfall]) -> Int { shortfalls.sum(shortfall => shortfall.kg) }

// One number for how bad some shortfalls are, by which two schedules can be compared.
pub fn harm(shortfalls: [Shortfall]) -> Int {
  shortfalls.sum(shortfall => shortfall.kg * shortfall.customer.weight)
}
