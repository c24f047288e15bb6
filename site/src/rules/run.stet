// The hours that the line has run. A projection is the same thing, carried on to the shift's end by
// the same code, so what's projected is what happens unless there's news.
import ./calendar { Day, Hour, Time, day_of, shift_hours }
import ./forecast { Forecast }
import ./line { Flows, Line, Loads }
import ./route { Amounts, Customer, Station, kg_per_tonne }
import ./schedule { Schedule, Setting }

// One hour: the loads that the stations really ran at, what flowed, and the line at its end.
pub data Reading { loads: Loads, flows: Flows, line: Line }

pub type Run { pub readonly start: Line, pub readonly readings: List<Reading> }
  where readings.size <= shift_hours
  claim @line().stored() == @start.stored() + @readings.sum(reading => reading.flows.surplus())

pub fn Run.new(start: Line) -> Run { Run { start, readings: [] } }

pub fn Run.now(self) -> Time { @readings.size }

pub fn Run.line(self) -> Line { @line_at(@now()) }

pub fn Run.line_at(self, time: Time) -> Line {
  if time == 0 { @start } else { @readings[time - 1].line }
}

// Everything that has flowed since the shift began.
pub fn Run.totals(self) -> Flows {
  // Gas entering equals gas delivered, burned or added to the line.
  claim result.entered
    == result.delivered.total() + result.burned + (@line().stored() - @start.stored())

  var totals = Flows {}
  for hour, reading in @readings {
    invariant totals.surplus() == @readings[..hour].sum(done => done.flows.surplus())

    totals = totals.plus(reading.flows)
  }

  totals
}

// The kilograms that a customer has had so far on a day.
pub fn Run.delivered(self, customer: Customer, day: Day) -> Int {
  hours = @readings[min(day.start, @now())..min(day.end(), @now())]
  hours.sum(reading => Int(reading.flows.delivered.of(customer)))
}

// Runs the next hour.
pub fn Run.advance(edit self, forecast: Forecast, setting: Setting) {
  require @now() < shift_hours
  claim @now() == old @now() + 1 and @start == old @start
  claim @readings[..old @now()] == old @readings

  hour = @now()
  var loads = setting.loads
  for i, station in Station.all { loads[i] = min(loads[i], forecast.top_load(station, hour)) }

  // The border's valve closes once the day's total has crossed.
  day = day_of(hour)
  owed = max(0, forecast.agreed_kg(day) - @delivered(:border, day))
  wanted = Amounts {
    homes: forecast.wanted_kg(:homes, hour),
    border: min(setting.border * kg_per_tonne, owed),
    power: forecast.wanted_kg(:power, hour) * setting.power / 100,
  }

  var line = @line()
  flows = line.run_hour(loads, wanted)
  @readings.push(Reading { loads, flows, line })
}

// The whole shift, as it will go under this schedule if the forecast holds.
pub fn Run.project(self, forecast: Forecast, schedule: Schedule) -> Run {
  claim result.now() == shift_hours
  claim result.readings[..@now()] == @readings

  var projection = copy self
  for hour in @now()..shift_hours { projection.advance(forecast, schedule.hours[hour]) }
  projection
}
