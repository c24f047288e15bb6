// Tries every move that a dispatcher could make with one slider: each control, at each value, for
// each span. That's some 3,000 schedules, so each is run only for as long as it could be the best.
// A move that cuts homes more is left out.
import ../rules/advice { past_clearance }
import ../rules/calendar { Day, Hour, Time, day_of, shift_hours }
import ../rules/forecast { Forecast }
import ../rules/line { Line }
import ../rules/route { Amounts, Customer, kg_per_tonne, section_count }
import ../rules/run { Conditions, Run }
import ../rules/schedule { Control, Reach, Schedule }
import ../rules/shortfalls { Shortfall, is_cut }

// The rest of a shift, as plain data that can be passed to Wasm. `hours` has all of the shift's,
// and `owed` has the kilograms that have yet to cross the border on each day.
pub data Trial { now: Time, gas: [Int; section_count], hours: List<Conditions>, owed: List<Size> }

pub fn Trial.new(run: Run, forecast: Forecast) -> Trial {
  Trial {
    now: run.now(),
    gas: run.line().gas,
    hours: List.filled_by(shift_hours, hour => Conditions(forecast, hour)),
    owed: Day.all.map(day => run.owed(forecast, day)),
  }
}

// The schedule after a move that brings its weighted shortfall under `limit`, if any does. A buyer
// who's told of a cut has to act on it, however small it is, so a move adds to the schedule's
// `cuts` only if every such move would.
export fn better_move(
  trial: Trial,
  schedule: Schedule,
  cuts: List<Shortfall>,
  limit: Int,
) -> Schedule? {
  if cuts.is_empty() { return none }
  best = try trial.best_move(schedule, cuts, limit, (_, _) => true)
  trial.best_move(schedule, cuts, limit, (customer, day) => is_cut(cuts, customer, day)) else best
}

// The schedule after a move that lowers its weighted shortfall, cuts nobody new, and ends a cut of
// under a tonne. That's too small to count as a plain gain, but its buyer would still have to act
// on it.
export fn tidying_move(trial: Trial, schedule: Schedule, cuts: List<Shortfall>) -> Schedule? {
  for small in cuts.filter(cut => cut.kg < kg_per_tonne) {
    rest = cuts.filter(cut => cut != small)
    limit = shortfalls.weighted_shortfall(cuts)
    moved = trial.best_move(schedule, cuts, limit, (customer, day) => is_cut(rest, customer, day))
    if moved is not none { return moved }
  }

  none
}

// The schedule after a move that keeps it half a bar inside every limit, if any does so without
// a higher weighted shortfall or cutting anyone new.
export fn clearing_move(trial: Trial, schedule: Schedule, cuts: List<Shortfall>) -> Schedule? {
  limit = shortfalls.weighted_shortfall(cuts) + 1
  trial.best_move(
    schedule,
    cuts,
    limit,
    (customer, day) => is_cut(cuts, customer, day),
    needs_room: true,
  )
}

// The move that leaves the least weighted shortfall. Of equal moves, the shortest is taken, and its
// slider goes no further than it has to.
pub fn Trial.best_move(
  self,
  schedule: Schedule,
  cuts: [Shortfall],
  take limit: Int,
  may_cut: fn(Customer, Day) -> Bool,
  needs_room: Bool = false,
  is_allowed: fn(Schedule) -> Bool = any_schedule,
) -> Schedule? {
  homes = shortfalls.homes_tonnes(cuts)
  var best: Schedule? = none
  for until in Set.of(Reach.all.map(reach => reach.until(@now))) {
    for control in Control.all {
      for value in nearest_first(control, schedule.hours[@now].get(control)) {
        var moved = copy schedule
        for edit setting in moved.hours[@now..until] { setting.set(control, value) }
        weighted = @weighted_shortfall_under(moved, limit, homes, may_cut, needs_room: needs_room)
          else continue
        if is_allowed(moved) { (best, limit) = (some(moved), weighted) }
      }
    }
  }

  best
}

pub fn any_schedule(_: Schedule) -> Bool { true }

fn nearest_first(control: Control, present: Int) -> List<Int> {
  List.filled_by(control.top + 1, value => value).sorted_by(value => (value - present).abs())
}

// Whether a schedule cuts homes by no more than so many tonnes.
pub fn Trial.spares_homes(self, schedule: Schedule, most: Int) -> Bool {
  @weighted_shortfall_under(schedule, Int.max_value(), most, (_, _) => true) is not none
}

// The weighted shortfall that's still to come under a schedule, or none as soon as it's sure to
// reach `limit`, cuts homes by more than `homes` tonnes, makes a cut that it may not, or lacks the
// room that it needs.
fn Trial.weighted_shortfall_under(
  self,
  schedule: Schedule,
  limit: Int,
  homes: Int,
  may_cut: fn(Customer, Day) -> Bool,
  needs_room: Bool = false,
) -> Int? {
  // Until an hour has been run, it counts for the least that it could come to.
  var least = [0; shift_hours]
  for hour in @now..shift_hours { least[hour] = weighed(@withheld(schedule, hour)) }
  var weighted = least.sum(), owed = copy @owed, homes_missed = 0
  var line = Line.holding(@gas) else panic("a trial starts from a real line")
  for hour in @now..shift_hours {
    if weighted >= limit { break }
    (day, conditions) = (day_of(hour), @hours[hour])
    reading = conditions.run(line, schedule.hours[hour], owed[Int(day)])
    delivered = reading.flows.delivered
    line = reading.line
    if needs_room and past_clearance(line) > 0 { return none }
    owed[Int(day)] -= delivered.border
    missed = Amounts {
      homes: conditions.homes - delivered.homes,
      border: if hour + 1 == day.end() { owed[Int(day)] } else { 0 },
      power: conditions.power - delivered.power,
    }

    homes_missed += missed.homes
    if homes_missed > homes * kg_per_tonne { return none }
    if Customer.all.any(it => missed.of(it) > 0 and not may_cut(it, day)) { return none }
    weighted += weighed(missed) - least[hour]
  }

  if weighted < limit { weighted } else { none }
}

// The gas that falls due in an hour and that a schedule doesn't even offer. It's missed however
// much the line has.
fn Trial.withheld(self, schedule: Schedule, hour: Hour) -> Amounts {
  power = @hours[hour].power * (100 - schedule.hours[hour].power) / 100
  day = day_of(hour)
  if hour + 1 < day.end() { return Amounts { power } }
  offered = schedule.hours[max(@now, day.start)..day.end()].sum(setting => Int(setting.border))
  Amounts { power, border: max(0, Int(@owed[Int(day)]) - offered * kg_per_tonne) }
}

pub fn weighed(missed: Amounts) -> Int {
  Customer.all.sum(customer => customer.weight * missed.of(customer))
}
