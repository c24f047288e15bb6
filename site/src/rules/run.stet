// The hours that the line has run. A projection is the same thing, carried on to the shift's end by
// the same code, so what's projected is what happens unless there's news.
import ./calendar { Day, Hour, Time, day_of, shift_hours }
import ./forecast { Forecast, agree_on }
import ./line { Flows, Line, Loads }
import ./route { Amounts, Customer, Station, kg_per_tonne }
import ./schedule { Schedule, Setting }

// One hour: the loads that the stations really ran at, what flowed, and the line at its end.
pub data Reading { loads: Loads, flows: Flows, line: Line }

// What the forecast says of one hour: the most that each station can do, and the kilograms that
// homes and the power station want.
pub data Conditions { top_loads: Loads, homes: Size, power: Size }

pub fn Conditions.new(forecast: Forecast, hour: Hour) -> Conditions {
  var top_loads: Loads = [0, 0, 0]
  for i, station in Station.all { top_loads[i] = forecast.top_load(station, hour) }
  Conditions {
    top_loads,
    homes: forecast.wanted_kg(:homes, hour),
    power: forecast.wanted_kg(:power, hour),
  }
}

// Runs a line through this hour. The border's valve closes once the kilograms `owed` have crossed.
pub fn Conditions.run(self, take line: Line, setting: Setting, owed: Size) -> Reading {
  claim every i, load in result.loads { load == min(setting.loads[i], @top_loads[i]) }

  // Nobody is sent gas that it doesn't want.
  spec sent = result.flows.delivered
  claim sent.homes <= @homes and sent.power <= @power and sent.border <= owed

  var loads = setting.loads
  for i, top in @top_loads { loads[i] = min(loads[i], top) }
  wanted = Amounts {
    homes: @homes,
    border: min(setting.border * kg_per_tonne, owed),
    power: @power * setting.power / 100,
  }

  flows = line.run_hour(loads, wanted)
  Reading { loads, flows, line }
}

pub type Run { pub readonly start: Line, pub readonly readings: List<Reading> }
  where readings.size <= shift_hours
  claim @line().stored() == @start.stored() + @readings.sum(reading => reading.flows.surplus())

pub fn Run.new(start: Line) -> Run { Run { start, readings: [] } }

pub fn Run.now(self) -> Time { @readings.size }

pub fn Run.line(self) -> Line { @line_at(@now()) }

pub fn Run.line_at(self, time: Time) -> Line {
  if time == 0 { @start } else { @readings[time - 1].line }
}

// Everything that has flowed since the shift began.
pub fn Run.totals(self) -> Flows {
  // Gas entering equals gas delivered, burned or added to the line.
  claim result.entered
    == result.delivered.total() + result.burned + (@line().stored() - @start.stored())

  // The balance alone would let gas move from one of these figures to another.
  claim result.entered == @readings.sum(reading => Int(reading.flows.entered))
  claim result.burned == @readings.sum(reading => Int(reading.flows.burned))
  claim every customer: Customer {
    result.delivered.of(customer) == @readings.sum(it => Int(it.flows.delivered.of(customer)))
  }

  var totals = Flows {}
  for hour, reading in @readings {
    invariant totals.surplus() == @readings[..hour].sum(done => done.flows.surplus())

    totals = totals.plus(reading.flows)
  }

  totals
}

// The fewest tonnes in hand at the end of any of the hours `from..until`.
pub fn Run.least_in_hand(self, from: Time, until: Time) -> Int {
  require from < until <= @now()
  claim every hour in from..until { result <= @readings[hour].line.in_hand() }
  claim any hour in from..until { result == @readings[hour].line.in_hand() }

  var least = @readings[from].line.in_hand()
  for hour in from + 1..until { least = min(least, @readings[hour].line.in_hand()) }
  least
}

// The kilograms that a customer has had so far on a day.
pub fn Run.delivered(self, customer: Customer, day: Day) -> Int {
  hours = @readings[min(day.start, @now())..min(day.end(), @now())]
  hours.sum(reading => Int(reading.flows.delivered.of(customer)))
}

// The kilograms that have yet to cross the border on a day.
pub fn Run.owed(self, forecast: Forecast, day: Day) -> Size {
  max(0, forecast.agreed_kg(day) - @delivered(:border, day))
}

// The kilograms that a customer asks the line for in an hour. It's written straight from the
// forecast, the setting and the readings, and apart from the code above.
spec fn asked(
  run: Run,
  forecast: Forecast,
  setting: Setting,
  customer: Customer,
  hour: Hour,
) -> Int {
  require hour <= run.now()

  match customer {
    :homes => forecast.weather.homes_rate(hour) * 1000
    :power => forecast.power.hourly[hour] * setting.power * 10
    :border => {
      midnight = hour - hour % 24
      agreed = forecast.border.hourly[midnight..midnight + 24].sum() * 1000
      crossed = run.readings[midnight..hour].sum(it => Int(it.flows.delivered.border))
      max(0, min(setting.border * 1000, agreed - crossed))
    }
  }
}

// Whether an hour ran as it was set: with each station at its load or at the most that an outage
// allowed, and with each customer asking for just its due.
pub spec fn ran_as_set(run: Run, forecast: Forecast, setting: Setting, hour: Int) -> Bool {
  opaque

  if not (0 <= hour < run.now()) { return false }
  reading = run.readings[hour]
  wanted = Amounts {
    homes: asked(run, forecast, setting, :homes, hour),
    border: asked(run, forecast, setting, :border, hour),
    power: asked(run, forecast, setting, :power, hour),
  }

  (reading.line, reading.flows) == run.line_at(hour).after_hour(reading.loads, wanted)
    and every i, station in Station.all {
      reading.loads[i] == min(setting.loads[i], forecast.top_load(station, hour))
    }
}

// Runs the next hour.
pub fn Run.advance(edit self, forecast: Forecast, setting: Setting) {
  require @now() < shift_hours
  claim @now() == old @now() + 1 and @start == old @start
  claim @readings[..old @now()] == old @readings
  claim ran_as_set(self, forecast, setting, old @now())

  owed = @owed(forecast, day_of(@now()))
  @readings.push(Conditions(forecast, @now()).run(@line(), setting, owed))
}

// The whole shift, as it will go under this schedule if the forecast holds.
pub fn Run.project(self, forecast: Forecast, schedule: Schedule) -> Run {
  claim result.now() == shift_hours
  claim result.readings[..@now()] == @readings
  claim result.start == @start
  claim every hour in @now()..shift_hours {
    ran_as_set(result, forecast, schedule.hours[hour], hour)
  }

  var projection = copy self
  for hour in @now()..shift_hours { projection.advance(forecast, schedule.hours[hour]) }
  projection
}
