// Gas that was due and wasn't delivered. Homes and the power station need theirs in the hour that
// they want it, while the border is owed only a total, which falls due in a day's last hour.
import ./calendar { Day, Hour, Time, day_of, shift_hours }
import ./forecast { Forecast }
import ./route { Customer }
import ./run { Run }

// What one customer goes without on one day, from its first short hour to its last.
pub data Shortfall { customer: Customer, day: Day, kg: Int, first: Hour, last: Hour }

// What it means to be short, for claims to use. It's written straight from the orders and the
// readings, and apart from the code below.
pub spec fn gas_short(run: Run, forecast: Forecast, customer: Customer, hour: Int) -> Int {
  if not (0 <= hour < run.readings.size) { return 0 }
  delivered = run.readings[hour].flows.delivered
  match customer {
    :homes => max(0, forecast.weather.homes_rate(hour) * 1000 - delivered.homes)
    :power => max(0, forecast.power.hourly[hour] * 1000 - delivered.power)
    :border if hour % 24 == 23 => {
      agreed = forecast.border.hourly[hour - 23..hour + 1].sum() * 1000
      crossed = run.readings[hour - 23..hour + 1].sum(it => Int(it.flows.delivered.border))
      max(0, agreed - crossed)
    }
    :border => 0
  }
}

// Whether a shortfall gives just what its customer went without, from `since` to its day's end,
// and begins and ends with hours of that time that are really short.
pub spec fn is_exact(cut: Shortfall, run: Run, forecast: Forecast, since: Int) -> Bool {
  start = max(since, cut.day.start)
  hours = range_list(start, cut.day.end())
  cut.kg > 0
    and cut.kg == hours.sum(hour => gas_short(run, forecast, cut.customer, hour))
    and start <= cut.first <= cut.last < cut.day.end()
    and gas_short(run, forecast, cut.customer, cut.first) > 0
    and gas_short(run, forecast, cut.customer, cut.last) > 0
}

// Whether no customer is named twice for the same day.
pub spec fn has_no_repeats(cuts: [Shortfall]) -> Bool {
  every later in 0..cuts.size {
    every earlier in 0..later {
      cuts[earlier].customer != cuts[later].customer or cuts[earlier].day != cuts[later].day
    }
  }
}

// Whether a customer is served in full in an hour, or else one of these shortfalls says so.
pub spec fn is_told(
  cuts: [Shortfall],
  run: Run,
  forecast: Forecast,
  customer: Customer,
  hour: Int,
) -> Bool {
  gas_short(run, forecast, customer, hour) == 0 or cuts.any(cut => {
    cut.customer == customer
      and cut.first <= hour <= cut.last
      and cut.day.start <= hour < cut.day.end()
  })
}

// The kilograms that fell due in an hour that has run, and didn't arrive.
pub fn missed(run: Run, forecast: Forecast, customer: Customer, hour: Hour) -> Int {
  claim result == gas_short(run, forecast, customer, hour)

  if hour >= run.now() { return 0 }
  if customer != :border {
    delivered = run.readings[hour].flows.delivered.of(customer)
    return max(0, forecast.wanted_kg(customer, hour) - Int(delivered))
  }

  day = day_of(hour)
  if hour + 1 < day.end() { return 0 }
  max(0, forecast.agreed_kg(day) - run.delivered(:border, day))
}

// What a customer missed on a day, in the hours from `since` on.
pub fn on_day(
  run: Run,
  forecast: Forecast,
  customer: Customer,
  day: Day,
  since: Time,
) -> Shortfall? {
  claim if result is some(cut) {
    cut.customer == customer and cut.day == day and is_exact(cut, run, forecast, since)
  }

  claim every hour in max(since, day.start)..day.end() {
    gas_short(run, forecast, customer, hour) == 0
      or (result is some(cut) and cut.first <= hour <= cut.last)
  }

  start = max(since, day.start)
  var total = 0, first: Hour = 0, last: Hour = 0
  for hour in start..day.end() {
    invariant total == range_list(start, hour).sum(done => gas_short(run, forecast, customer, done))
    invariant total >= 0 and (total == 0 or start <= first <= last < hour)
    invariant total == 0 or gas_short(run, forecast, customer, first) > 0
    invariant total == 0 or gas_short(run, forecast, customer, last) > 0
    invariant every done in start..hour {
      gas_short(run, forecast, customer, done) == 0 or (total > 0 and first <= done <= last)
    }

    kg = missed(run, forecast, customer, hour)
    if kg == 0 { continue }
    if total == 0 { first = hour }
    last = hour
    total += kg
  }

  if total == 0 { return none }
  Shortfall { customer, day, kg: total, first, last }
}

// Every shortfall in the hours from `since` on, day by day.
pub fn all(run: Run, forecast: Forecast, since: Time = 0) -> List<Shortfall> {
  claim every cut in result { is_exact(cut, run, forecast, since) }
  claim has_no_repeats(result)
  claim every customer: Customer {
    every hour in since..shift_hours { is_told(result, run, forecast, customer, hour) }
  }

  var found = List<Shortfall>()
  for day in Day.all {
    for customer in Customer.all {
      if on_day(run, forecast, customer, day, since) is some(shortfall) { found.push(shortfall) }
    }
  }

  found
}

pub fn is_cut(cuts: [Shortfall], customer: Customer, day: Day) -> Bool {
  cuts.any(cut => cut.customer == customer and cut.day == day)
}

// This is rounded up, so that a small shortfall never reads as none.
pub fn Shortfall.tonnes(self) -> Int {
  claim (result - 1) * 1000 < @kg <= result * 1000

  @kg.ceil_div(route.kg_per_tonne)
}

// Each is rounded first, so that a total always matches the figures that it's shown beside.
pub fn total_tonnes(shortfalls: [Shortfall]) -> Int {
  shortfalls.sum(shortfall => shortfall.tonnes())
}

// All that homes go without. It's rounded up once, and not day by day.
pub fn homes_tonnes(shortfalls: [Shortfall]) -> Int {
  spec kg = shortfalls.filter(cut => cut.customer == :homes).sum(cut => cut.kg)
  claim (result - 1) * 1000 < kg <= result * 1000

  homes = shortfalls.filter(cut => cut.customer == :homes)
  homes.sum(cut => cut.kg).ceil_div(route.kg_per_tonne)
}

// One number for how bad some cuts are, in weighted kilograms, by which two schedules can be
// compared.
pub fn weighted_shortfall(shortfalls: [Shortfall]) -> Int {
  claim result == shortfalls.sum(cut => match cut.customer {
    :homes => 10 * cut.kg
    :border => 3 * cut.kg
    :power => cut.kg
  })

  shortfalls.sum(shortfall => shortfall.kg * shortfall.customer.weight)
}
