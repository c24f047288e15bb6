// Makes the plan that keeps a reserve from the one with none, and says what to set its fuel beside.
import ../rules/advice { Plan, Proposal }
import ../rules/forecast { Forecast }
import ../rules/reserves { Reserve, deficit }
import ../rules/run { Run }
import ../rules/schedule { Schedule }
import ./loads
import ./packing
import ./planner
import ./trials { Trial }

internal fn keep_reserve(
  unreserved: Plan,
  run: Run,
  forecast: Forecast,
  current: Schedule,
  reserve: Reserve,
) -> Proposal {
  now = run.now()
  var best = copy unreserved
  if deficit(unreserved.projection, reserve, now) > 0 {
    best = packing.nearest(unreserved, unreserved, run, forecast, reserve)

    // A schedule that was made for a larger reserve can be a few tonnes nearer to this one. It
    // would then stand as the plan, with all of its fuel.
    own = Plan(run, forecast, current)
    is_nearer = deficit(own.projection, reserve, now) < deficit(best.projection, reserve, now)
    if is_nearer and own.can_stand_in(unreserved, now) {
      best = packing.nearest(own, unreserved, run, forecast, reserve)
    }
  }

  // What's spent on a customer is built again, and deliveries then have the last word.
  if spent(best, unreserved, run, forecast) is some(served) {
    rebuilt = packing.nearest(served, served, run, forecast, reserve)
    best = if rebuilt.can_stand_in(unreserved, now) {
      spent(rebuilt, unreserved, run, forecast) else rebuilt
    } else {
      served
    }
  }

  // Whichever schedule is chosen is the one that a dispatcher then follows.
  proposal = Proposal { unreserved: unreserved.schedule, guarded: best.schedule }
  Proposal {
    ..proposal,
    guarded: advice.advise(run, forecast, current, proposal, reserve).schedule,
  }
}

// The gas that a plan has gained may serve a customer. This makes each slider move that plainly
// does, for as long as the plan still stands in for `unreserved`. It's none if there's no such
// move.
fn spent(plan: Plan, unreserved: Plan, run: Run, forecast: Forecast) -> Plan? {
  if plan.schedule == unreserved.schedule { return none }
  trial = Trial(run, forecast)
  var best = copy plan
  loop {
    limit = best.weighted_shortfall_to_beat()
    moved =
      loads.serving_move(trial, best.schedule, best.cuts, limit, unreserved.schedule) else break
    served = Plan(run, forecast, moved)
    if not served.can_stand_in(unreserved, run.now()) { break }
    best = served
  }

  if best.schedule == plan.schedule { none } else { best }
}

// The plan with no reserve, whose fuel a proposal's is set beside. Where the proposal has no such
// plan of its own, as in a quiet hour, it's made now.
pub fn unreserved_plan(run: Run, forecast: Forecast, proposal: Proposal, reserve: Reserve) -> Plan {
  unreserved = Plan(run, forecast, proposal.unreserved)
  if proposal.unreserved != proposal.guarded { return unreserved }
  anew = advice.recommend(run, forecast, unreserved.schedule, planner.propose(run, forecast))
  lean = if anew.schedule == unreserved.schedule {
    packing.unpacked(unreserved, run, forecast)
  } else {
    anew
  }

  // If that keeps the reserve too, whatever it saves has nothing to do with one.
  if deficit(lean.projection, reserve, run.now()) == 0 { unreserved } else { lean }
}
