import ../rules/calendar { Hour, shift_hours }
import ../rules/forecast { mild }
import ../rules/orders { Orders }
import ../rules/outages { Fix, Outage, Work }
import ../rules/route { Customer, Section, Station }
import ../rules/run { after, fresh, usual }
import ../rules/weather { Front, Weather }
import ./plan_checks {
  cuts_with_gas_in_hand, has_room, homes_limit, homes_short, is_worth_a_quiet_change,
  plainly_better_move, way_to_keep_clear,
}

fn cold(degrees: Int) -> Forecast {
  Forecast {
    weather: Weather { mean: 5, fronts: [Front { from: 26, until: 56, degrees }] },
    border: Orders.flat(450),
    power: Orders.flat(150),
  }
}

fn tripped(degrees: Int, station: Station, fix: Fix) -> Forecast {
  outage = Outage { station, from: 30, work: Work { fix, ordered: 30 } }
  Forecast { ..cold(degrees), outages: [outage] }
}

fn planned(run: Run, forecast: Forecast) -> Run { run.project(forecast, propose(run, forecast)) }

test "a mild shift is served in full, on less fuel than steady running takes" {
  plan = planned(fresh(), mild())
  expect shortfalls.all(plan, mild()) == []
  expect plan.totals().burned < after(shift_hours, mild(), usual).totals().burned
}

test "the line is packed ahead of the cold, and drawn down through it" {
  plan = planned(fresh(), cold(24))
  expect shortfalls.all(plan, cold(24)) == []
  expect plan.line_at(28).stored() > plan.start.stored() + 1_500_000
  expect plan.line_at(46).stored() < plan.start.stored()

  // No safety valve has to act.
  for reading in plan.readings {
    for section in Section.all {
      expect F64(section.floor) < reading.line.pressure(section) < F64(section.ceiling)
    }
  }
}

test "when gas is short, the power station gives way, and not the border or homes" {
  forecast = tripped(26, :ashby, :spare)
  short = shortfalls.all(planned(fresh(), forecast), forecast)
  expect short.map(shortfall => shortfall.customer) == [Customer.power]
}

test "a plan made in the afternoon makes up what the border has missed" {
  behind = after(14, mild(), Setting { ..usual, border: 300 })
  plan = planned(behind, mild())
  expect plan.delivered(:border, :monday) == 9_600_000
}

test "a border total that its meter can't pass in time is short by just that much" {
  behind = after(20, mild(), Setting { ..usual, border: 350 })
  short = shortfalls.all(planned(behind, mild()), mild())

  // 9600 - 7000 - 2400
  expect short.map(it => (it.customer, it.kg)) == [(Customer.border, 200_000)]
}

test "a drained line still meets the day's total, if running against the valves would" {
  drained = after(7, cold(0), Setting { loads: [2, 12, 4], border: 400, power: 0 })
  expect cuts_under(propose(drained, cold(0)), drained, cold(0)) == []

  before_the_cold = after(24, cold(17), Setting { loads: [35, 87, 15], border: 520, power: 89 })
  expect cuts_under(propose(before_the_cold, cold(17)), before_the_cold, cold(17)) == []
}

test "a line that's found at a limit is brought clear within the hour, if one slider can do it" {
  (degrees, now, before) = each(
    (2, 63, Setting { loads: [73, 93, 7], border: 502 }),
    (10, 28, Setting { loads: [73, 31, 26], border: 587 }),
    (12, 37, Setting { loads: [96, 56, 0], border: 432 }),
  )

  run = after(now, cold(degrees), before)
  expect not has_room(run.line())
  in_force = Schedule.steady(before)
  proposal = refine(run, cold(degrees), in_force, propose(run, cold(degrees)))
  plan = advice.recommend(run, cold(degrees), in_force, proposal)
  expect plan.projection.readings[now..].all(reading => has_room(reading.line))
}

test "a finished shift has nothing left to plan" {
  over = after(shift_hours, mild(), usual)
  expect planned(over, mild()) == over
}

test "no rule of thumb has a lower weighted shortfall than the plan" {
  set_time_limit(120s)
  forecast = tripped(each(16, 26), each(Station.all), each(Fix.all))
  weighted = shortfalls.weighted_shortfall(shortfalls.all(planned(fresh(), forecast), forecast))
  for load in [60, 80, 100] {
    for power in [0, 50, 100] {
      for border in [450, 470, 500] {
        var schedule = Schedule.steady(Setting { loads: [100, load, load - 30], border })
        for edit setting in schedule.hours[28..48] { setting.power = power }
        expect weighted <= shortfalls.weighted_shortfall(cuts_under(schedule, fresh(), forecast))
      }
    }
  }
}

test "a plan draws the line down before it makes a small cut" {
  set_time_limit(120s)
  forecast = tripped(each(16, 18, 20, 22, 24, 28), each(Station.all), each(Fix.all))
  run = after(each(0, 16, 30), forecast, usual)
  in_force = Schedule.steady(usual)
  proposal = refine(run, forecast, in_force, propose(run, forecast))
  plan = advice.recommend(run, forecast, in_force, proposal)
  expect not cuts_with_gas_in_hand(run, forecast, plan.schedule)
}

test "the planner gives up no gas where plain steady running would serve everyone" (
  before: Setting,
  now: Time,
  chill: u8,
  tripping: Station?,
  fix: Fix,
) {
  set_time_limit(240s)
  var forecast = cold(Int(chill) % 25)
  run = after(now, forecast, Setting { ..before, border: max(before.border, 400) })
  if tripping is some(station) and now < shift_hours {
    expect forecast.trip(station, now) and forecast.mend(station, fix, now)
  }

  if cuts_under(propose(run, forecast), run, forecast).is_empty() { return }
  for load in [60, 80, 100] {
    for border in [450, 500, 600] {
      steady = Schedule.steady(Setting { loads: [100, load, load - 20], border })
      expect cuts_under(steady, run, forecast) != []
    }
  }
}

test "no slider plainly betters a new plan's cuts or its room, whatever the line and its schedule" (
  before: Setting,
  now: Hour,
  chill: u8,
  tripping: Station,
  fix: Fix?,
  current: Setting,
) {
  set_time_limit(10m)
  var forecast = cold(Int(chill) % 41)
  run = after(now, forecast, before)
  if fix is some(chosen) {
    expect forecast.trip(tripping, now) and forecast.mend(tripping, chosen, now)
  }

  in_force = Schedule.steady(current)
  proposal = refine(run, forecast, in_force, propose(run, forecast))
  plan = advice.recommend(run, forecast, in_force, proposal)
  expect plainly_better_move(run, forecast, plan.schedule) == none
  expect way_to_keep_clear(run, forecast, plan.schedule) == none

  // The planner's own answer puts homes first, so the advice never has to shut the others off.
  expect homes_short(cuts_under(proposal, run, forecast)) <= homes_limit(run, forecast, in_force)
}

test "putting homes first costs the plan little by weight" {
  set_time_limit(5m)
  var forecast = cold(each(32, 40))
  now = each(30, 39)
  run = after(now, forecast, Setting { ..usual, loads: [100, 80, 50] })
  stopped: List<Station> = each([:ashby], [:brook], [:ashby, :brook])
  fix = each(Fix.all)
  for station in stopped {
    expect forecast.trip(station, now) and forecast.mend(station, fix, now)
  }

  // With Ashby stopped, a slower Brook burns less, and can do more for homes than the yardstick.
  in_force = Schedule.steady(each(usual, Setting { loads: [100, 70, 0], border: 0, power: 0 }))
  by_weight = propose(run, forecast)
  cuts = cuts_under(refine(run, forecast, in_force, by_weight), run, forecast)
  expect homes_short(cuts) <= homes_limit(run, forecast, in_force)
  expect weighted_shortfall(cuts) * 100
    <= weighted_shortfall(cuts_under(by_weight, run, forecast)) * 102
}

test "in a quiet hour, any plan gives way only to a better one, or to spare homes" (
  before: Setting,
  now: Hour,
  chill: u8,
  tripping: Station,
  fix: Fix,
  current: Setting,
) {
  set_time_limit(10m)
  var forecast = cold(Int(chill) % 41)
  run = after(now, forecast, before)
  expect forecast.trip(tripping, now) and forecast.mend(tripping, fix, now)
  followed = Schedule.steady(current)
  refreshed = refresh(run, forecast, followed)
  (old_cuts, cuts) = (cuts_under(followed, run, forecast), cuts_under(refreshed, run, forecast))
  limit = homes_limit(run, forecast, followed)
  expect homes_short(cuts) <= limit
  expect refreshed == followed
    or is_worth_a_quiet_change(old_cuts, cuts)
    or homes_short(old_cuts) > limit
}

test "a schedule that's kept, for being as good as the proposal, is refined too" {
  // This leaves Wednesday's total 2 t short, which is too little to change plans for.
  run = after(70, mild(), usual)
  slow = Schedule.steady(Setting { ..usual, border: 399 })
  proposal = Schedule.steady(Setting { ..usual, power: 99 })
  expect advice.recommend(run, mild(), slow, proposal).schedule == slow
  expect advice.recommend(run, mild(), slow, refine(run, mild(), slow, proposal)).cuts == []
}
