// Tries every move that a dispatcher could make with one slider: each control, at each value, for
// each span. That's some 3,000 schedules, so each is run only for as long as it could be the best.
import ../rules/calendar { Day, Hour, Time, day_of, shift_hours }
import ../rules/forecast { Forecast }
import ../rules/line { Line }
import ../rules/route { Amounts, Customer, kg_per_tonne, section_count }
import ../rules/run { Conditions, Run }
import ../rules/schedule { Control, Reach, Schedule }

// The rest of a shift, as plain data that can be passed to Wasm. `hours` has all of the shift's,
// and `owed` has the kilograms that have yet to cross the border on each day.
pub data Trial { now: Time, gas: [Int; section_count], hours: List<Conditions>, owed: List<Size> }

pub fn Trial.new(run: Run, forecast: Forecast) -> Trial {
  Trial {
    now: run.now(),
    gas: run.line().gas,
    hours: List.filled_by(shift_hours, hour => Conditions(forecast, hour)),
    owed: Day.all.map(day => run.owed(forecast, day)),
  }
}

// The schedule after the move that leaves the least harm, if that's under `limit`. Of equal moves,
// the shortest is taken, and one slider goes no further than it has to.
export fn best_move(trial: Trial, schedule: Schedule, take limit: Int) -> Schedule? {
  if trial.now == shift_hours { return none }
  var best: Schedule? = none
  for until in Set.of(Reach.all.map(reach => reach.until(trial.now))) {
    for control in Control.all {
      for value in nearest_first(control, schedule.hours[trial.now].get(control)) {
        var moved = copy schedule
        for edit setting in moved.hours[trial.now..until] { setting.set(control, value) }
        if trial.harm_under(limit, moved) is some(harm) { (best, limit) = (some(moved), harm) }
      }
    }
  }

  best
}

fn nearest_first(control: Control, present: Int) -> List<Int> {
  List.filled_by(control.top + 1, value => value).sorted_by(value => (value - present).abs())
}

// The harm that's still to come under a schedule, or none as soon as it's sure to reach `limit`.
fn Trial.harm_under(self, limit: Int, schedule: Schedule) -> Int? {
  // Until an hour has been run, it counts for the least that it could come to.
  var least = [0; shift_hours]
  for hour in @now..shift_hours { least[hour] = weighed(@withheld(schedule, hour)) }
  var harm = least.sum(), owed = copy @owed
  var line = Line.holding(@gas) else panic("a trial starts from a real line")
  for hour in @now..shift_hours {
    if harm >= limit { break }
    (day, conditions) = (day_of(hour), @hours[hour])
    reading = conditions.run(line, schedule.hours[hour], owed[Int(day)])
    delivered = reading.flows.delivered
    line = reading.line
    owed[Int(day)] -= delivered.border
    missed = Amounts {
      homes: conditions.homes - delivered.homes,
      border: if hour + 1 == day.end() { owed[Int(day)] } else { 0 },
      power: conditions.power - delivered.power,
    }

    harm += weighed(missed) - least[hour]
  }

  if harm < limit { harm } else { none }
}

// The gas that falls due in an hour and that a schedule doesn't even offer. It's missed however
// much the line has.
fn Trial.withheld(self, schedule: Schedule, hour: Hour) -> Amounts {
  power = @hours[hour].power * (100 - schedule.hours[hour].power) / 100
  day = day_of(hour)
  if hour + 1 < day.end() { return Amounts { power } }
  offered = schedule.hours[max(@now, day.start)..day.end()].sum(setting => Int(setting.border))
  Amounts { power, border: max(0, Int(@owed[Int(day)]) - offered * kg_per_tonne) }
}

fn weighed(missed: Amounts) -> Int {
  Customer.all.sum(customer => customer.weight * missed.of(customer))
}
