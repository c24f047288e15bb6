// The console's recommendation. Any schedule may be proposed, by any means. It's tried here on the
// real line, and what the plan says about itself is worked out from that trial.
import ./calendar { Day, Hour, Time, day_of, shift_hours }
import ./forecast { Forecast }
import ./line { Line }
import ./prices
import ./reserves { Reserve, deficit }
import ./route { Customer, Section }
import ./run { Run }
import ./schedule { Schedule, Setting }
import ./shortfalls { Shortfall, has_no_repeats, is_cut, is_exact, is_told, weighted_shortfall }

// A schedule, where it leads, and the deliveries that it reduces in the hours still to come.
pub type Plan {
  pub readonly schedule: Schedule,
  pub readonly projection: Run,
  pub readonly cuts: List<Shortfall>,
}
  claim @projection.now() == shift_hours
  claim every cut in @cuts { cut.kg > 0 }

spec fn is_truthful(plan: Plan, run: Run, forecast: Forecast) -> Bool {
  (cuts, projection) = (plan.cuts, plan.projection)

  // The projection is that of the plan's own schedule. Each of its hours holds a Line, and no Line
  // has a pressure outside its limits.
  is_projected =
    projection == run.project(forecast, plan.schedule) and projection.now() == shift_hours

  // Every delivery that's still to come is made in full, or else the plan names it.
  names_all = every customer: Customer {
    every hour in run.now()..shift_hours { is_told(cuts, projection, forecast, customer, hour) }
  }

  // What it names is really short, by just the amount and over just the hours that it gives.
  are_exact = every cut in cuts { is_exact(cut, projection, forecast, run.now()) }

  is_projected and names_all and are_exact and has_no_repeats(cuts)
}

pub fn Plan.new(run: Run, forecast: Forecast, schedule: Schedule) -> Plan {
  claim result.schedule == schedule and is_truthful(result, run, forecast)

  projection = run.project(forecast, schedule)
  Plan { schedule, projection, cuts: shortfalls.all(projection, forecast, since: run.now()) }
}

// The kilograms of fuel that the plan burns beyond what `run` already has.
pub fn Plan.fuel_after(self, run: Run) -> Int { @projection.totals().burned - run.totals().burned }

pub fn Plan.homes_cut(self) -> Int {
  spec kg = @cuts.filter(cut => cut.customer == :homes).sum(cut => cut.kg)
  claim (result - 1) * 1000 < kg <= result * 1000

  shortfalls.homes_tonnes(@cuts)
}

pub fn Plan.cuts_border_on(self, day: Day) -> Bool { is_cut(@cuts, :border, day) }

// Whether the plan cuts a customer only on days when another does.
pub fn Plan.cuts_nobody_new(self, other: Plan) -> Bool {
  @cuts.all(cut => is_cut(other.cuts, cut.customer, cut.day))
}

// The weighted shortfall of the cuts as they're shown, rounded up.
pub fn Plan.shown_weighted_shortfall(self) -> Int {
  @cuts.sum(cut => cut.tonnes() * route.kg_per_tonne * cut.customer.weight)
}

// A schedule whose weighted shortfall is under this is plainly better: it serves everyone, or saves
// more than 2% and more than 10 tonnes. That's counted from the cuts as they're shown, rounded up,
// since those are what a dispatcher compares.
pub fn Plan.weighted_shortfall_to_beat(self) -> Int {
  claim result <= weighted_shortfall(@cuts)

  min(weighted_shortfall(@cuts), max(1, plainly_under(@shown_weighted_shortfall())))
}

// By how much another weighted shortfall has to differ from this one, to be plainly better or
// worse: by 2% or by 10 tonnes, whichever is larger.
pub fn plain_margin(kg: Int) -> Int { max(kg / 50, 10 * route.kg_per_tonne) }

fn plainly_under(kg: Int) -> Int { kg - plain_margin(kg) }

// Whether every section is at least half a bar inside both of its limits.
spec fn is_clear(line: Line) -> Bool {
  every section: Section {
    (2 * section.floor + 1) * 30_000 <= line.gas[Int(section)] <= (2 * section.ceiling - 1) * 30_000
  }
}

// How close to the limits a run comes in the hours from `since` on: the kilograms by which each
// section ends each hour past the clearance, all added up.
pub fn crowding(run: Run, since: Time) -> Int {
  claim result >= 0
  claim (result == 0) == every hour in since..run.now() { is_clear(run.readings[hour].line) }

  var total = 0
  for hour in since..run.now() { total += past_clearance(run.readings[hour].line) }
  total
}

pub fn past_clearance(line: Line) -> Int {
  claim result >= 0 and (result == 0) == is_clear(line)

  var total = 0
  for i, section in Section.all {
    room = min(line.gas[i] - section.floor_kg(), section.ceiling_kg() - line.gas[i])
    total += max(0, prices.clearance_kg - room)
  }

  total
}

// Whether a plan runs no closer to the limits than another, or else saves a delivery by it.
spec fn earns_its_crowding(plan: Plan, other: Plan, now: Time) -> Bool {
  crowding(plan.projection, now) <= crowding(other.projection, now)
    or weighted_shortfall(plan.cuts) < weighted_shortfall(other.cuts)
}

// The most that a plan may take from homes: no more than the schedule in force would, and no more
// than shutting the others off would.
spec fn homes_limit(run: Run, forecast: Forecast, current: Schedule) -> Int {
  shut = Schedule.steady(Setting { loads: [100, 100, 0], border: 0, power: 0 })
  min(
    Plan(run, forecast, current).homes_cut(),
    Plan(run, forecast, current.then(shut, run.now())).homes_cut(),
  )
}

const others_off = Setting { loads: [100, 100, 0], border: 0, power: 0 }

// The plan that sets that limit. It's the schedule in force, unless shutting the others off is
// better for homes.
pub fn yardstick(run: Run, forecast: Forecast, current: Schedule) -> Plan {
  spec own = Plan(run, forecast, current)
  claim result.homes_cut() == homes_limit(run, forecast, current)
  claim if result.schedule == current {
    result == own
  } else {
    own.homes_cut() > result.homes_cut()
      and result == Plan(run, forecast, current.then(Schedule.steady(others_off), run.now()))
  }

  kept = Plan(run, forecast, current)
  shut = Plan(run, forecast, current.then(Schedule.steady(others_off), run.now()))
  if shut.homes_cut() < kept.homes_cut() { shut } else { kept }
}

// Chooses between the schedule that's in force and a proposed one. If both cut homes too far, it
// falls back on shutting the others off, which the planner never leaves it to do.
pub fn recommend(run: Run, forecast: Forecast, current: Schedule, proposed: Schedule) -> Plan {
  spec limit = homes_limit(run, forecast, current)
  spec own = Plan(run, forecast, current)
  spec offer = Plan(run, forecast, current.then(proposed, run.now()))
  claim is_truthful(result, run, forecast)
  claim result.schedule == own.schedule
    or result.schedule == offer.schedule
    or (min(own.homes_cut(), offer.homes_cut()) > limit
      and result.schedule == current.then(Schedule.steady(others_off), run.now()))

  // Homes come first, and each claim that follows gives way only to this one.
  claim result.homes_cut() <= limit

  // Taking the advice never brings a higher weighted shortfall than ignoring it.
  claim weighted_shortfall(result.cuts) <= weighted_shortfall(own.cuts) or own.homes_cut() > limit

  // A proposal that's plainly better is never turned down.
  claim weighted_shortfall(offer.cuts) >= result.weighted_shortfall_to_beat()
    or offer.homes_cut() > limit

  // It runs closer to the limits than either schedule would only if that saves a delivery.
  claim earns_its_crowding(result, own, run.now()) or own.homes_cut() > limit
  claim earns_its_crowding(result, offer, run.now()) or offer.homes_cut() > limit

  safest = yardstick(run, forecast, current)
  changed = Plan(run, forecast, current.then(proposed, run.now()))
  if changed.homes_cut() > safest.homes_cut() { return safest }
  if safest.schedule != current { return changed }
  moved_from = forecast.border.days_moved_from(run.now())
  is_better = is_worth_changing(safest, changed, run.now(), moved_from: moved_from)
  if is_better { changed } else { safest }
}

// What's proposed with no reserve, and what's proposed to keep it.
pub data Proposal { unreserved: Schedule, guarded: Schedule }

// One schedule as both, for when there's no reserve or nothing more to do for it.
pub fn Proposal.just(schedule: Schedule) -> Proposal {
  Proposal { unreserved: schedule, guarded: schedule }
}

// The recommendation. It's the one that `recommend` makes with no reserve, unless the schedule in
// force or the guarded one can stand in for that.
pub fn advise(
  run: Run,
  forecast: Forecast,
  current: Schedule,
  proposal: Proposal,
  reserve: Reserve,
) -> Plan {
  spec now = run.now()
  spec unreserved = recommend(run, forecast, current, proposal.unreserved)
  spec mine = Plan(run, forecast, current)
  spec guarded = Plan(run, forecast, current.then(proposal.guarded, now))
  claim is_truthful(result, run, forecast)
  claim reserve > 0 or result == unreserved

  // A reserve never costs a delivery, to any customer on any day.
  claim cuts_no_more(result, unreserved)

  // So homes still come first, and customers are still no worse off for taking the advice.
  spec limit = homes_limit(run, forecast, current)
  claim result.homes_cut() <= limit
  claim weighted_shortfall(result.cuts) <= weighted_shortfall(mine.cuts) or mine.homes_cut() > limit

  // Nor does it cost any of the half bar, in all or in an hour that would have been clear.
  claim earns_its_crowding(result, unreserved, now)
  claim earns_its_crowding(result, mine, now) or mine.homes_cut() > limit
  claim keeps_its_room(result, unreserved, now)
    or weighted_shortfall(result.cuts) < weighted_shortfall(unreserved.cuts)

  // The border's gas isn't put off for it.
  claim sends_no_later(result, unreserved, now)

  // It outranks fuel and the handover.
  claim reserve == 0 or is_no_nearer(mine, result, unreserved, reserve, now)
  claim reserve == 0 or is_no_nearer(guarded, result, unreserved, reserve, now)

  unreserved_plan = recommend(run, forecast, current, proposal.unreserved)
  if reserve == 0 { return unreserved_plan }
  own = Plan(run, forecast, current)
  kept = if own.can_stand_in(unreserved_plan, run.now()) { own } else { unreserved_plan }
  offer = Plan(run, forecast, current.then(proposal.guarded, run.now()))
  if not offer.can_stand_in(unreserved_plan, run.now()) { return kept }
  if is_worth_changing(kept, offer, run.now(), reserve: reserve) { offer } else { kept }
}

// Whether a plan that was passed over comes no nearer to the reserve than the one that was chosen,
// or else couldn't stand in for the unreserved one, or is worse for deliveries or for the half bar.
spec fn is_no_nearer(
  passed: Plan,
  chosen: Plan,
  unreserved: Plan,
  reserve: Reserve,
  now: Time,
) -> Bool {
  deficit(chosen.projection, reserve, now) <= deficit(passed.projection, reserve, now)
    or not passed.can_stand_in(unreserved, now)
    or weighted_shortfall(chosen.cuts) < weighted_shortfall(passed.cuts)
    or crowding(chosen.projection, now) < crowding(passed.projection, now)
}

// Whether a plan cuts each customer, on each day, by no more than the unreserved one does.
spec fn cuts_no_more(plan: Plan, unreserved: Plan) -> Bool {
  every cut in plan.cuts {
    any other in unreserved.cuts {
      other.customer == cut.customer and other.day == cut.day and cut.kg <= other.kg
    }
  }
}

// Whether a plan is half a bar inside the limits in every hour that the unreserved one is.
spec fn keeps_its_room(plan: Plan, unreserved: Plan, now: Time) -> Bool {
  every hour in now..shift_hours {
    is_clear(plan.projection.readings[hour].line)
      or not is_clear(unreserved.projection.readings[hour].line)
  }
}

spec fn sends_no_later(plan: Plan, unreserved: Plan, now: Time) -> Bool {
  every hour in now..shift_hours {
    crossed_by(plan.projection, hour) >= crossed_by(unreserved.projection, hour)
  }
}

// The kilograms that have crossed the border by the end of an hour, since the midnight before it.
fn crossed_by(run: Run, hour: Hour) -> Int {
  run.readings[day_of(hour).start..hour + 1].sum(reading => Int(reading.flows.delivered.border))
}

// Whether a plan gives up nothing that outranks a reserve, beside the plan that has none.
pub fn Plan.can_stand_in(self, unreserved: Plan, now: Time) -> Bool {
  claim result
    == (cuts_no_more(self, unreserved)
      and @homes_cut() <= unreserved.homes_cut()
      and weighted_shortfall(@cuts) <= weighted_shortfall(unreserved.cuts)
      and sends_no_later(self, unreserved, now)
      and (weighted_shortfall(@cuts) < unreserved.weighted_shortfall_to_beat()
        or (keeps_its_room(self, unreserved, now)
          and crowding(@projection, now) <= crowding(unreserved.projection, now))))

  is_covered = @cuts.all(cut => unreserved.cuts.any(other => {
    other.customer == cut.customer and other.day == cut.day and cut.kg <= other.kg
  }))

  if not is_covered or @homes_cut() > unreserved.homes_cut() { return false }
  if weighted_shortfall(@cuts) > weighted_shortfall(unreserved.cuts)
      or @puts_off_border(unreserved, now) {
    return false
  }

  // As ever, the half bar may be spent on a delivery.
  if weighted_shortfall(@cuts) < unreserved.weighted_shortfall_to_beat() { return true }
  not @loses_room(unreserved, now)
    and crowding(@projection, now) <= crowding(unreserved.projection, now)
}

fn Plan.puts_off_border(self, unreserved: Plan, now: Time) -> Bool {
  claim result == not sends_no_later(self, unreserved, now)

  for hour in now..shift_hours {
    if crossed_by(@projection, hour) < crossed_by(unreserved.projection, hour) { return true }
  }

  false
}

fn Plan.loses_room(self, unreserved: Plan, now: Time) -> Bool {
  claim result == not keeps_its_room(self, unreserved, now)

  for hour in now..shift_hours {
    has_room = past_clearance(unreserved.projection.readings[hour].line) == 0
    if has_room and past_clearance(@projection.readings[hour].line) > 0 { return true }
  }

  false
}

// Whether to leave the plan that's being followed for a new one, in an hour with no news.
pub fn is_worth_a_quiet_change(followed: Plan, anew: Plan) -> Bool {
  spec before = weighted_shortfall(followed.cuts)
  spec saved = before - weighted_shortfall(anew.cuts)
  claim if result {
    anew.cuts.is_empty() or (saved > 10_000 and 100 * saved > 2 * before)
  }

  // Homes lose no more, and nobody hears of a cut on a day that had none.
  claim if result { anew.homes_cut() <= followed.homes_cut() }
  claim if result {
    every new in anew.cuts {
      any cut in followed.cuts { cut.customer == new.customer and cut.day == new.day }
    }
  }

  if anew.homes_cut() > followed.homes_cut() or not anew.cuts_nobody_new(followed) { return false }
  if anew.cuts.is_empty() { return not followed.cuts.is_empty() }
  weighted_shortfall(anew.cuts) < plainly_under(weighted_shortfall(followed.cuts))
    and anew.shown_weighted_shortfall() < plainly_under(followed.shown_weighted_shortfall())
}

// Unless a plan is plainly better, further from the limits or nearer to the reserve, the dispatcher
// isn't asked to change to it for a gain of less than this many tonnes.
pub const least_gain = 10

// A buyer who has had gas `moved_from` a day would have to agree to another move, so any gain is
// enough for a plan that ends that day's cut.
pub fn is_worth_changing(
  kept: Plan,
  changed: Plan,
  now: Time,
  reserve: Reserve = 0,
  moved_from: [Day] = [],
) -> Bool {
  saved = weighted_shortfall(kept.cuts) - weighted_shortfall(changed.cuts)
  if saved < 0 { return false }
  if weighted_shortfall(changed.cuts) < kept.weighted_shortfall_to_beat() { return true }
  if saved > 0
      and moved_from.any(day => kept.cuts_border_on(day) and not changed.cuts_border_on(day)) {
    return true
  }

  eased = crowding(kept.projection, now) - crowding(changed.projection, now)
  if eased > 0 { return true }
  if eased < 0 and saved == 0 { return false }
  if saved >= least_gain * route.kg_per_tonne { return true }
  gained = deficit(kept.projection, reserve, now) - deficit(changed.projection, reserve, now)
  if gained != 0 { return gained > 0 }
  upkeep(kept.projection) - upkeep(changed.projection) >= F64(least_gain)
}

// What a shift costs besides its shortfalls: fuel, hours with little in hand, and a poor handover.
fn upkeep(run: Run) -> F64 {
  var cost = route.tonnes(run.totals().burned)
  for section in Section.all {
    for reading in run.readings {
      cost += prices.thin_cushion(section, reading.line.pressure(section)).amount
    }

    cost += prices.handover(run.line().pressure(section), run.start.pressure(section)).amount
  }

  cost
}
