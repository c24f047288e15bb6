// The hours that the line has run. A projection is the same thing, carried on to the shift's end by
// the same code, so what's projected is what happens unless there's news.
import ./calendar { Day, Hour, Time, day_of, shift_hours }
import ./forecast { Forecast }
import ./line { Flows, Line, Loads }
import ./route { Amounts, Customer, Station, kg_per_tonne }
import ./schedule { Schedule, Setting }

// One hour: the loads that the stations really ran at, what flowed, and the line at its end.
pub data Reading { loads: Loads, flows: Flows, line: Line }

// What the forecast says of one hour: the most that each station can do, and the kilograms that
// homes and the power station want.
pub data Conditions { top_loads: Loads, homes: Size, power: Size }

pub fn Conditions.new(forecast: Forecast, hour: Hour) -> Conditions {
  var top_loads: Loads = [0, 0, 0]
  for i, station in Station.all { top_loads[i] = forecast.top_load(station, hour) }
  Conditions {
    top_loads,
    homes: forecast.wanted_kg(:homes, hour),
    power: forecast.wanted_kg(:power, hour),
  }
}

// Runs a line through this hour. The border's valve closes once the kilograms `owed` have crossed.
pub fn Conditions.run(self, take line: Line, setting: Setting, owed: Size) -> Reading {
  var loads = setting.loads
  for i, top in @top_loads { loads[i] = min(loads[i], top) }
  wanted = Amounts {
    homes: @homes,
    border: min(setting.border * kg_per_tonne, owed),
    power: @power * setting.power / 100,
  }

  flows = line.run_hour(loads, wanted)
  Reading { loads, flows, line }
}

pub type Run { pub readonly start: Line, pub readonly readings: List<Reading> }
  where readings.size <= shift_hours
  claim @line().stored() == @start.stored() + @readings.sum(reading => reading.flows.surplus())

pub fn Run.new(start: Line) -> Run { Run { start, readings: [] } }

pub fn Run.now(self) -> Time { @readings.size }

pub fn Run.line(self) -> Line { @line_at(@now()) }

pub fn Run.line_at(self, time: Time) -> Line {
  if time == 0 { @start } else { @readings[time - 1].line }
}

// Everything that has flowed since the shift began.
pub fn Run.totals(self) -> Flows {
  // Gas entering equals gas delivered, burned or added to the line.
  claim result.entered
    == result.delivered.total() + result.burned + (@line().stored() - @start.stored())

  var totals = Flows {}
  for hour, reading in @readings {
    invariant totals.surplus() == @readings[..hour].sum(done => done.flows.surplus())

    totals = totals.plus(reading.flows)
  }

  totals
}

// The kilograms that a customer has had so far on a day.
pub fn Run.delivered(self, customer: Customer, day: Day) -> Int {
  hours = @readings[min(day.start, @now())..min(day.end(), @now())]
  hours.sum(reading => Int(reading.flows.delivered.of(customer)))
}

// The kilograms that have yet to cross the border on a day.
pub fn Run.owed(self, forecast: Forecast, day: Day) -> Size {
  max(0, forecast.agreed_kg(day) - @delivered(:border, day))
}

// Runs the next hour.
pub fn Run.advance(edit self, forecast: Forecast, setting: Setting) {
  require @now() < shift_hours
  claim @now() == old @now() + 1 and @start == old @start
  claim @readings[..old @now()] == old @readings

  owed = @owed(forecast, day_of(@now()))
  @readings.push(Conditions(forecast, @now()).run(@line(), setting, owed))
}

// The whole shift, as it will go under this schedule if the forecast holds.
pub fn Run.project(self, forecast: Forecast, schedule: Schedule) -> Run {
  claim result.now() == shift_hours
  claim result.readings[..@now()] == @readings

  var projection = copy self
  for hour in @now()..shift_hours { projection.advance(forecast, schedule.hours[hour]) }
  projection
}
