// Proposes a schedule for the rest of the shift.
import ../rules/advice { Plan, crowding, past_clearance }
import ../rules/calendar { Time, day_of, shift_hours }
import ../rules/forecast { Forecast }
import ../rules/orders
import ../rules/prices
import ../rules/route
import ../rules/run { Run }
import ../rules/schedule { Schedule, Setting }
import ../rules/shortfalls { Shortfall, weighted_shortfall }
import ./homes
import ./matrix { Matrix, Vector }
import ./model { Model, Stage, slot_of }
import ./search
import ./sliders
import ./trials { Trial }

const first_loads: Vector = [90.0, 60.0, 40.0]

// The search keeps clear of the limits, and nobody should go short just for the sake of that. So
// before it gives up any gas, this tries running closer. What it says of past hours means nothing.
pub fn propose(run: Run, forecast: Forecast) -> Schedule {
  // A plan that's made before a fix is chosen would take the station to be lost for good.
  require forecast.awaiting_fix() is none

  careful = search_for(run, forecast, prices.clearance)
  cuts = cuts_under(careful, run, forecast)
  if cuts.is_empty() { return with_more_room(careful, run, forecast) }

  var bold = copy careful
  for cut in cuts { restore(edit bold, cut, run.now()) }
  var flat_out = copy bold
  for edit setting in flat_out.hours { setting.loads = [100, 100, 100] }
  candidates = [with_fewer_cuts(careful, run, forecast), bold, flat_out] + rules_of_thumb()
  candidates.min_by(schedule => rank(schedule, run, forecast)) else careful
}

// Puts homes first in a proposal. It then works on that until neither a move of one slider nor
// running closer to the limits plainly betters the plan that it leads to, and that plan can be
// given no more room. The plan may be the `current` schedule, which then has to meet the same
// tests. Each round lowers the weighted shortfall, or else the crowding at no cost in that, unless
// it falls back to `current`. So a plan soon comes round again, which ends the work. No round cuts
// homes more.
internal fn refine(
  run: Run,
  forecast: Forecast,
  current: Schedule,
  take proposal: Schedule,
) -> Schedule {
  require forecast.awaiting_fix() is none

  drafted = Plan(run, forecast, proposal)
  if drafted.cuts.is_empty() and crowding(drafted.projection, run.now()) == 0 { return proposal }

  trial = Trial(run, forecast)
  is_small = 0 < drafted.cuts.sum(cut => cut.kg) < 5 * clearance_gas
  closer = if is_small { closer_plans(run, forecast) } else { [] }
  safest = advice.yardstick(run, forecast, current)
  if drafted.homes_cut() > safest.homes_cut() {
    proposal = with_homes_first(proposal, safest, run, forecast)
  }

  var seen = List<Schedule>()
  loop {
    plan = advice.recommend(run, forecast, current, proposal)
    if seen.has(plan.schedule) { return plan.schedule }
    seen.push(plan.schedule)
    proposal = sliders.better_move(
      trial,
      plan.schedule,
      plan.cuts,
      plan.weighted_shortfall_to_beat(),
    )
      else with_less_room(plan, closer)
      else sliders.tidying_move(trial, plan.schedule, plan.cuts)
      else with_more_room(plan.schedule, run, forecast)
  }
}

// What the plan that's being followed becomes in an hour with no news. If it now cuts homes too
// far, it first takes just enough from the others, so that a new plan still has to earn its place.
internal fn refresh(run: Run, forecast: Forecast, followed: Schedule) -> Schedule {
  require forecast.awaiting_fix() is none

  if cuts_under(followed, run, forecast).is_empty() { return followed }
  safest = advice.yardstick(run, forecast, followed)
  kept = if safest.schedule == followed {
    followed
  } else {
    homes.within_limit(Trial(run, forecast), followed, safest.schedule, safest.homes_cut()).0
  }

  anew = Plan(run, forecast, refine(run, forecast, kept, propose(run, forecast)))
  if advice.is_worth_a_quiet_change(Plan(run, forecast, kept), anew) { anew.schedule } else { kept }
}

// A plan that serves everyone stands for as long as its forecast does, and any other is made again.
internal fn redraft(run: Run, forecast: Forecast, schedule: Schedule) -> Schedule {
  if cuts_under(schedule, run, forecast).is_empty() { schedule } else { propose(run, forecast) }
}

// Takes from the others what it must to cut homes no more than `safest` does. That leaves the line
// in another state than the schedule was made for, so the hours that follow are planned again.
fn with_homes_first(schedule: Schedule, safest: Plan, run: Run, forecast: Forecast) -> Schedule {
  (trial, most) = (Trial(run, forecast), safest.homes_cut())
  (first, until) = homes.within_limit(trial, schedule, safest.schedule, most)
  var reached = copy run
  for hour in run.now()..until { reached.advance(forecast, first.hours[hour]) }
  replanned = first.then(propose(reached, forecast), until)
  (second, _) = homes.within_limit(trial, replanned, safest.schedule, most)
  [first, second].min_by(it => rank(it, run, forecast)) else first
}

// The kilograms that the clearance keeps from customers, at both limits of every section. That
// can't be a fifth of a large cut, so for those it isn't worth a search.
const clearance_gas = 2 * route.section_count * prices.clearance_kg

// To get at that gas, a search may aim this many bar inside the limits.
const narrow_aim = 0.1

// That close, a valve can act in the middle of an hour and cut someone else. So these plans go each
// tenth of the way there from the usual aim.
fn closer_plans(run: Run, forecast: Forecast) -> List<Plan> {
  model = Model(run, forecast, narrow_aim)
  (careful, close) = (choices_for(Model(run, forecast, prices.clearance)), choices_for(model))
  List.filled_by(10, i => {
    blended = schedule_of(model, matrix.blend(careful, close, F64(i + 1) / 10.0))
    Plan(run, forecast, with_fewer_cuts(blended, run, forecast))
  })
}

// The best of the `closer` plans that cut nobody new and homes no more, and save a fifth of the
// weighted shortfall. The gas that they give up is what would meet the next trip, so it isn't spent
// on less.
fn with_less_room(plan: Plan, closer: [Plan]) -> Schedule? {
  limit = min(plan.weighted_shortfall_to_beat(), weighted_shortfall(plan.cuts) * 4 / 5)
  better = closer.filter(other => {
    weighted_shortfall(other.cuts) < limit
      and other.homes_cut() <= plan.homes_cut()
      and other.cuts_nobody_new(plan)
  })

  better.min_by(other => weighted_shortfall(other.cuts))?.schedule
}

// The search's limits are soft and its loads are rounded, so to be sure of the clearance it may
// have to aim this many bar inside them.
const wider_aims = [0.55, 0.8, 1.5]

// Rounding alone can lose this much weighted gas. An aim that loses more is too wide for the line.
const rounding_loss = 30 * route.kg_per_tonne

// Takes a schedule further from the limits, wherever that costs customers nothing. One that has to
// run close now needn't do so later, so this searches from now, from each midnight, and from each
// hour at which the line comes clear.
fn with_more_room(schedule: Schedule, run: Run, forecast: Forecast) -> Schedule {
  var plan = Plan(run, forecast, schedule), reached = copy run
  for from in run.now()..shift_hours {
    is_fresh_start = from == run.now() or from == day_of(from).start or comes_clear(plan, from)
    if not is_fresh_start or runs_out_of_gas(plan, from) { continue }
    for hour in reached.now()..from { reached.advance(forecast, plan.schedule.hours[hour]) }
    for aim in wider_aims {
      if crowding(plan.projection, from) == 0 { break }
      tried = Plan(run, forecast, plan.schedule.then(search_for(reached, forecast, aim), from))
      lost = weighted_shortfall(tried.cuts) - weighted_shortfall(plan.cuts)
      if lost > rounding_loss { break }
      if lost > 0 or tried.homes_cut() > plan.homes_cut() { continue }
      if crowding(tried.projection, from) < crowding(plan.projection, from) { plan = tried }
    }
  }

  if runs_out_of_gas(plan, run.now()) or crowding(plan.projection, run.now()) == 0 {
    return plan.schedule
  }

  // The search knows nothing of the valves, so it can be slow to get a line off a limit.
  sliders.clearing_move(Trial(run, forecast), plan.schedule, plan.cuts) else plan.schedule
}

// Whether the hour that ends at this time takes the line from close to a limit to clear of them
// all.
fn comes_clear(plan: Plan, time: Time) -> Bool {
  past_clearance(plan.projection.line_at(time - 1)) > 0
    and past_clearance(plan.projection.line_at(time)) == 0
}

// Whether homes or the power station go short from this hour on. Until then a plan needs all that
// the line can hold and give. The border doesn't count, since its meter alone can force a cut.
fn runs_out_of_gas(plan: Plan, from: Time) -> Bool {
  plan.cuts.any(cut => cut.customer != :border and cut.last >= from)
}

// Steady running that leaves the limits to the valves, which can get the last gas out of a drained
// line.
fn rules_of_thumb() -> List<Schedule> {
  var schedules = List<Schedule>()
  for load in 60..=100 by 10 {
    for border in 450..=orders.top_rate by 50 {
      schedules.push(Schedule.steady(Setting { loads: [100, load, load - 20], border }))
    }
  }

  schedules
}

// Serving everyone comes before anything else. After that, shortfalls and fuel have their prices.
fn rank(schedule: Schedule, run: Run, forecast: Forecast) -> (Bool, Int) {
  plan = Plan(run, forecast, schedule)
  price = prices.fuel_per_weighted_tonne * weighted_shortfall(plan.cuts) + plan.fuel_after(run)
  (not plan.cuts.is_empty(), price)
}

fn cuts_under(schedule: Schedule, run: Run, forecast: Forecast) -> List<Shortfall> {
  Plan(run, forecast, schedule).cuts
}

// Takes back each cut that the line turns out to bear, without others losing more by weight.
fn with_fewer_cuts(take schedule: Schedule, run: Run, forecast: Forecast) -> Schedule {
  var cuts = cuts_under(schedule, run, forecast)
  for cut in copy cuts {
    var tried = copy schedule
    restore(edit tried, cut, run.now())
    left = cuts_under(tried, run, forecast)
    if left.size < cuts.size and weighted_shortfall(left) < weighted_shortfall(cuts) {
      (schedule, cuts) = (tried, left)
    }
  }

  schedule
}

// Offers a customer the gas that it would have gone without.
fn restore(edit schedule: Schedule, cut: Shortfall, now: Time) {
  hours = orders.hours_left(cut.day, now)
  for edit setting in schedule.hours[cut.day.end() - hours..cut.day.end()] {
    match cut.customer {
      :power => setting.power = 100
      :border => setting.set(:border, setting.border + cut.tonnes().ceil_div(hours))
      :homes => {}  // No setting holds gas back from homes.
    }
  }
}

fn search_for(run: Run, forecast: Forecast, aim: F64) -> Schedule {
  model = Model(run, forecast, aim)
  schedule_of(model, choices_for(model))
}

fn choices_for(model: Model) -> Matrix {
  first_guess = model.stages.map(stage => first_loads + stage.wanted[first_loads.size..])
  search.best_choices(model, first_guess)
}

fn schedule_of(model: Model, choices: Matrix) -> Schedule {
  var schedule = Schedule.steady(Setting { loads: [0, 0, 0], border: 0 })
  var border_carry = 0.0
  for at, stage in model.stages {
    // What's lost by rounding one hour's border flow is made up in the next, to keep the total.
    border_flow = choices[at][slot_of(:border)] + border_carry
    setting = rounded(stage, choices[at], border_flow)
    border_carry = border_flow - F64(setting.border)
    schedule.hours[stage.hour] = setting
  }

  schedule
}

fn rounded(stage: Stage, choice: Vector, border_flow: F64) -> Setting {
  ordered = stage.wanted[slot_of(:power)]
  Setting {
    loads: [percent(choice[0]), percent(choice[1]), percent(choice[2])],
    border: border_flow.round().to_int_clamped(0, orders.top_rate),
    power: if ordered == 0.0 { 100 } else { percent(100.0 * choice[slot_of(:power)] / ordered) },
  }
}

fn percent(value: F64) -> route.Percent { value.round().to_int_clamped(0, 100) }
