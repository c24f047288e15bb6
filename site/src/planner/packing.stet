// Sets the compressors to keep a reserve. The border's flow and the power station's supply are left
// as the plan with no reserve has them.
import ../rules/advice { Plan, past_clearance }
import ../rules/calendar { Time, shift_hours }
import ../rules/forecast { Forecast }
import ../rules/reserves { Reserve, deficit }
import ../rules/route { Customer, Station }
import ../rules/run { Run }
import ../rules/schedule { Schedule }
import ./loads
import ./matrix { Vector }
import ./model { Model, slot_of }
import ./search
import ./trials { Trial }

// The search's limits are soft and its loads are then rounded, so it aims a little over the half
// bar, and so many tonnes over the reserve.
const aim = 0.55
const margin = 8

// The plan that comes nearest to the reserve, on the least fuel, of those that are found to stand
// in for `unreserved`. The work starts from one that does.
pub fn nearest(
  start: Plan,
  unreserved: Plan,
  run: Run,
  forecast: Forecast,
  reserve: Reserve,
) -> Plan {
  var best = copy start
  for from in run.now()..shift_hours {
    if from == run.now() or is_respite(unreserved, from) {
      best = bettered(best, from, unreserved, run, forecast, reserve)
    }
  }

  // A start that's hard to better under the reserve may still burn too much once it's over it.
  last = reserves.dips(best.projection, reserve, run.now()).last() else return best
  if last.until == shift_hours
      or best.schedule.hours[last.until..] != start.schedule.hours[last.until..] {
    return best
  }

  bettered(best, last.until, unreserved, run, forecast, reserve)
}

// A plan that may have been made for a reserve, with the fuel for that taken out of it.
pub fn unpacked(plan: Plan, run: Run, forecast: Forecast) -> Plan {
  lean = nearest(plan, plan, run, forecast, 0)
  saved = plan.fuel_after(run) - lean.fuel_after(run)
  is_worth_it = saved >= advice.least_gain * route.kg_per_tonne
    and advice.is_worth_changing(plan, lean, run.now())
  if is_worth_it { lean } else { plan }
}

// A shorter break than this many hours isn't worth a search of its own.
const respite_hours = 4

// Whether a plan comes clear of the limits at this time, and stays clear for a while. The search
// goes wrong where valves act, so it has to start again from the line that they really leave.
fn is_respite(plan: Plan, time: Time) -> Bool {
  ahead = plan.projection.readings[time..min(time + respite_hours, shift_hours)]
  past_clearance(plan.projection.line_at(time)) > 0
    and ahead.all(reading => past_clearance(reading.line) == 0)
}

fn bettered(
  take best: Plan,
  from: Time,
  unreserved: Plan,
  run: Run,
  forecast: Forecast,
  reserve: Reserve,
) -> Plan {
  eager = searched(best, from, run, forecast, reserve)
  for schedule in loads.settled(
    Trial(run, forecast),
    eager,
    best.schedule,
    unreserved.schedule,
    reserve,
  ) {
    tried = Plan(run, forecast, schedule)
    if tried.can_stand_in(unreserved, run.now())
        and rank(tried, run, reserve) < rank(best, run, reserve) {
      best = tried
    }
  }

  best
}

fn rank(plan: Plan, run: Run, reserve: Reserve) -> (Int, Int) {
  (deficit(plan.projection, reserve, run.now()), plan.fuel_after(run))
}

// A plan's schedule, with its loads from `from` on searched for again, to deliver the same gas.
fn searched(plan: Plan, from: Time, run: Run, forecast: Forecast, reserve: Reserve) -> Schedule {
  var reached = copy run
  for hour in run.now()..from { reached.advance(forecast, plan.schedule.hours[hour]) }
  var model = Model(reached, forecast, aim), guess = List<Vector>()
  if reserve > 0 { model.reserve = F64(reserve + margin) }
  for edit stage in model.stages {
    reading = plan.projection.readings[stage.hour]
    for customer in Customer.all {
      given = route.tonnes(reading.flows.delivered.of(customer))
      (stage.least[slot_of(customer)], stage.most[slot_of(customer)]) = (given, given)
    }

    guess.push(reading.loads.map(load => F64(load)) + stage.most[Station.all.size..])
  }

  choices = search.best_choices(model, guess)
  var state = copy model.start, states = List<Vector>()
  for at, stage in model.stages {
    state = stage.run(state, choices[at], 1.0).0
    states.push(state)
  }

  loads.rounded(Trial(reached, forecast), plan.schedule, choices, states)
}
