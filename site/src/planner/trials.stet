// Tries a schedule on the real line, an hour at a time. It comes to what a `Plan` does, but keeps
// no readings and can stop early, so the planner can afford thousands of tries.
import ../rules/advice { past_clearance }
import ../rules/calendar { Day, Hour, Time, day_of, shift_hours }
import ../rules/forecast { Forecast }
import ../rules/line { Line }
import ../rules/route { Amounts, Customer, kg_per_tonne, section_count }
import ../rules/run { Conditions, Run }
import ../rules/schedule { Schedule, Setting }

// The kilograms that have yet to cross the border on each day.
pub type Owed = [Size; 3]

// The rest of a shift, as simple data that can be passed to Wasm. `hours` has all of the shift's.
pub data Trial { now: Time, gas: [Int; section_count], hours: List<Conditions>, owed: Owed }

pub fn Trial.new(run: Run, forecast: Forecast) -> Trial {
  var owed: Owed = [0, 0, 0]
  for i, day in Day.all { owed[i] = run.owed(forecast, day) }
  Trial {
    now: run.now(),
    gas: run.line().gas,
    hours: List.filled_by(shift_hours, hour => Conditions(forecast, hour)),
    owed,
  }
}

// Where a schedule has got to in a trial.
pub type Walk { pub readonly line: Line, owed: Owed }

pub fn Trial.start(self) -> Walk {
  Walk { line: Line.holding(@gas) else panic("a trial starts from a real line"), owed: @owed }
}

// The kilograms that have yet to cross the border on the day of an hour.
pub fn Walk.owed_for(self, hour: Hour) -> Int { @owed[Int(day_of(hour))] }

// Runs an hour, and returns the gas that fell due in it and didn't arrive. This is the planner's
// hottest loop, so it's inlined.
pub inline fn Walk.run(edit self, trial: Trial, hour: Hour, setting: Setting) -> Amounts {
  (day, conditions) = (day_of(hour), trial.hours[hour])
  reading = conditions.run(@line, setting, @owed[Int(day)])
  delivered = reading.flows.delivered
  @line = reading.line
  @owed[Int(day)] -= delivered.border
  Amounts {
    homes: conditions.homes - delivered.homes,
    border: if hour + 1 == day.end() { @owed[Int(day)] } else { 0 },
    power: conditions.power - delivered.power,
  }
}

// What some missed gas adds to the weighted shortfall.
pub fn weighed(missed: Amounts) -> Int {
  Customer.all.sum(customer => customer.weight * missed.of(customer))
}

// Whether a schedule cuts homes by no more than so many tonnes.
pub fn Trial.spares_homes(self, schedule: Schedule, most: Int) -> Bool {
  @weighted_shortfall_under(schedule, Int.max_value(), most, (_, _) => true) is not none
}

// The weighted shortfall that's still to come under a schedule, or none as soon as it's sure to
// reach `limit`, cuts homes by more than `homes` tonnes, makes a cut that it may not, or lacks the
// room that it needs.
pub fn Trial.weighted_shortfall_under(
  self,
  schedule: Schedule,
  limit: Int,
  homes: Int,
  may_cut: fn(Customer, Day) -> Bool,
  needs_room: Bool = false,
) -> Int? {
  // Until an hour has been run, it counts for the least that it could come to.
  var least = [0; shift_hours]
  for hour in @now..shift_hours { least[hour] = weighed(@withheld(schedule, hour)) }
  var weighted = least.sum(), homes_missed = 0, walk = @start()
  for hour in @now..shift_hours {
    if weighted >= limit { break }
    missed = walk.run(self, hour, schedule.hours[hour])
    if needs_room and past_clearance(walk.line) > 0 { return none }
    homes_missed += missed.homes
    if homes_missed > homes * kg_per_tonne { return none }
    if Customer.all.any(it => missed.of(it) > 0 and not may_cut(it, day_of(hour))) { return none }
    weighted += weighed(missed) - least[hour]
  }

  if weighted < limit { weighted } else { none }
}

// The gas that falls due in an hour and that a schedule doesn't even offer. It's missed however
// much the line has.
fn Trial.withheld(self, schedule: Schedule, hour: Hour) -> Amounts {
  power = @hours[hour].power * (100 - schedule.hours[hour].power) / 100
  day = day_of(hour)
  if hour + 1 < day.end() { return Amounts { power } }
  offered = schedule.hours[max(@now, day.start)..day.end()].sum(setting => Int(setting.border))
  Amounts { power, border: max(0, Int(@owed[Int(day)]) - offered * kg_per_tonne) }
}
