import ../rules/calendar { Hour }
import ../rules/outages { Fix }
import ../rules/route { Station }
import ../rules/scenarios { Scenario }
import ../rules/schedule { Control, Setting }
import ../rules/shift { Shift }
import ../rules/shortfalls
import ../rules/weather { Front }
import ./plan_checks {
  cuts_no_more, find_slider_move, has_room, is_worth_a_quiet_change, plainly_better_move,
}
import ./proposals { offered }

fn mend_all(edit shift: Shift, fix: Fix) {
  for station in Station.all { _ = shift.add(:mend(station, fix)) }
}

// The tonnes under the reserve, added up over the hours to come. It's written out again.
fn lack(run: Run, reserve: Reserve, now: Int) -> Int {
  run.readings[now..].sum(it => max(0, reserve - (it.line.gas.sum() - 18_000_000) / 1000))
}

// A shift that has been run at one setting, and then has a cold snap ahead and perhaps a trip.
data Trouble { before: Setting, now: Hour, chill: u8, notice: u8, tripping: Station?, fix: Fix }

fn troubled(trouble: Trouble) -> Shift {
  var shift = Shift(:moving_target)
  shift.adopt(Schedule.steady(trouble.before))
  for _ in 0..trouble.now { shift.advance() }
  from = min(trouble.now + Int(trouble.notice) % 48, 71)
  front = Front { from, until: min(from + 18, 72), degrees: Int(trouble.chill) % 20 + 1 }
  expect shift.add(:front(front))
  if trouble.tripping is some(station) { expect shift.add(:trip(station)) }
  mend_all(edit shift, trouble.fix)
  shift
}

// A move of one slider, by tens, that plainly betters a plan's cuts and can still stand in for the
// plan with no reserve.
fn serving_move(shift: Shift, plan: Plan, unreserved: Plan) -> Text? {
  if plan.cuts == [] { return none }
  find_slider_move(plan.schedule, shift.now(), Control.all, 10, moved => {
    tried = Plan(shift.run, shift.forecast, moved)
    shortfalls.weighted_shortfall(tried.cuts) < plan.weighted_shortfall_to_beat()
      and tried.homes_cut() <= plan.homes_cut()
      and tried.can_stand_in(unreserved, shift.now())
  })
}

test "a reserve costs no delivery, nor the half bar, beside the plan that's made with none" (
  trouble: Trouble,
  reserve: Reserve,
) {
  set_time_limit(10m)
  shift = troubled(trouble)
  (unreserved, plan) = (offered(shift), offered(shift, reserve: reserve))
  expect cuts_no_more(plan, unreserved.cuts)
  expect serving_move(shift, plan, unreserved) == none
  if plan.cuts != unreserved.cuts { return }
  expect lack(plan.projection, reserve, shift.now())
    <= lack(unreserved.projection, reserve, shift.now())
  for hour in shift.now()..72 {
    expect has_room(plan.projection.readings[hour].line)
      or not has_room(unreserved.projection.readings[hour].line)
  }
}

// A move of one station's slider that would bring a plan plainly nearer to the reserve, with every
// delivery made and the half bar kept. It's tried on plans that do both of those.
fn nearer_move(shift: Shift, plan: Plan, reserve: Reserve) -> Text? {
  (now, before) = (shift.now(), lack(plan.projection, reserve, shift.now()))
  find_slider_move(plan.schedule, now, [:ashby, :brook, :crag], 5, moved => {
    tried = Plan(shift.run, shift.forecast, moved)
    is_easy(tried, now) and lack(tried.projection, reserve, now) * 100 < before * 99
  })
}

fn is_easy(plan: Plan, now: Int) -> Bool {
  plan.cuts == [] and plan.projection.readings[now..].all(reading => has_room(reading.line))
}

test "at each piece of news, no slider plainly betters a plan's cuts or brings it nearer its reserve" {
  set_time_limit(10m)
  (scenario, fix, reserve) = each(
    (Scenario.first_frost, Fix.repair, 4500),
    (Scenario.moving_target, Fix.repair, 8640),
    (Scenario.tired_machines, Fix.spare, 4000),
    (Scenario.long_night, Fix.repair, 5000),
  )

  var shift = Shift(scenario)
  while not shift.is_over() {
    mend_all(edit shift, fix)
    if shift.now() == 0 or shift.has_news() {
      plan = offered(shift, reserve: reserve)
      expect cuts_no_more(plan, offered(shift).cuts)
      expect plainly_better_move(shift.run, shift.forecast, plan.schedule) == none
      if is_easy(plan, shift.now()) { expect nearer_move(shift, plan, reserve) == none }
      shift.adopt(plan.schedule)
    }

    shift.advance()
  }
}

// Tired machines at Ashby's trip, with each plan so far made for no reserve.
fn at_ashbys_trip() -> Shift {
  var shift = Shift(:tired_machines)
  loop {
    mend_all(edit shift, :repair)
    if shift.now() == 0 or shift.has_news() { shift.adopt(offered(shift).schedule) }
    if shift.now() == 29 { return shift }
    shift.advance()
  }
}

test "gas that's gained for the reserve goes to a customer who's short" {
  set_time_limit(120s)
  shift = at_ashbys_trip()
  plan = offered(shift, reserve: 4500)
  expect plan.cuts != [] and cuts_no_more(plan, offered(shift).cuts)
  expect plainly_better_move(shift.run, shift.forecast, plan.schedule) == none
}

test "in a quiet hour a plan changes only for its cuts, and then still builds the reserve" {
  set_time_limit(5m)
  var shift = at_ashbys_trip(), changes = 0
  shift.adopt(offered(shift, reserve: 4500).schedule)
  while shift.now() < 45 {
    shift.advance()
    (run, forecast, followed) = (shift.run, shift.forecast, shift.schedule)
    proposal = proposals.for_quiet_hour(run, forecast, followed, 4500)
    plan = advice.advise(run, forecast, followed, proposal, 4500)
    expect cuts_no_more(plan, Plan(run, forecast, planner.refresh(run, forecast, followed)).cuts)
    if plan.schedule == followed { continue }
    expect is_worth_a_quiet_change(Plan(run, forecast, followed).cuts, plan.cuts)
    expect plan.projection.least_in_hand(68, 72) >= 4500
    shift.adopt(plan.schedule)
    changes += 1
  }

  expect changes > 0
}
