import ../rules/scenarios { Event, Scenario }
import ../rules/shift { Shift }
import ../rules/weather { Front }
import ./plan_checks { homes_limit, homes_short, plainly_better_move, way_to_keep_clear }
import ./proposals { offered }

// A shift that has been left alone until Ashby trips.
fn tripped(scenario: Scenario, hour: Int) -> Shift {
  var shift = Shift(scenario)
  while shift.now() < hour {
    shift.advance()
    _ = shift.add(:mend(:crag, :repair))
  }

  expect shift.add(:trip(:ashby)) and shift.add(:mend(:ashby, :repair))
  shift
}

test "the plan after a move keeps the rules for every plan, whether or not it can spare the day" {
  set_time_limit(10m)
  var shift = tripped(each(Scenario.first_frost, Scenario.long_night), each(14, 17, 20, 22, 27, 33))
  replaced = offered(shift)
  if each(false, true) { shift.adopt(replaced.schedule) }
  cut = replaced.cuts.first_where(cut => cut.customer == :border) else return
  if cut.tonnes() > shift.movable(cut.day) { return }
  expected = copy shift.forecast
  expect shift.add(:move(cut.day, cut.tonnes()))
  (run, forecast) = (shift.run, shift.forecast)
  plan = offered(shift, precedent: of(run, forecast, replaced.schedule, expected))

  own = Plan(run, forecast, shift.schedule).cuts
  expect homes_short(plan.cuts) <= homes_limit(run, forecast, shift.schedule)
  expect weighted_shortfall(plan.cuts) <= weighted_shortfall(own)
    or homes_short(plan.cuts) < homes_short(own)
  expect plainly_better_move(run, forecast, plan.schedule) == none
  expect way_to_keep_clear(run, forecast, plan.schedule) == none
  (before, after) =
    (replaced.shown_weighted_shortfall() / 1000, plan.shown_weighted_shortfall() / 1000)
  expect after <= before + max(before / 50, 10) or plan.homes_cut() < replaced.homes_cut()
}

test "a day is spared once all of its cut is moved, until its total rises or a station trips" {
  set_time_limit(120s)
  var shift = tripped(:first_frost, 27)
  replaced = offered(shift)
  cut = replaced.cuts.first_where(cut => cut.customer == :border) else panic("there's a cut")
  expected = copy shift.forecast
  expect shift.add(:move(:tuesday, cut.tonnes() - 1))
  expect of(shift.run, shift.forecast, replaced.schedule, expected) == none
  expect shift.add(:move(:tuesday, 1))
  expect of(shift.run, shift.forecast, replaced.schedule, expected)?.days == some([:tuesday])

  (event, is_spared) = each(
    (Event.front(Front { from: 30, until: 40, degrees: 5 }), true),
    (Event.change(:border, :wednesday, 100), true),
    (Event.change(:border, :tuesday, 1), false),
    (Event.trip(:crag), false),
  )

  expect shift.add(event)
  expect (of(shift.run, shift.forecast, replaced.schedule, expected) is not none) == is_spared
}

test "a schedule that leaves a moved day a tonne short gives way to one that doesn't" {
  var shift = Shift(:moving_target)
  is_moved = each(false, true)
  expect shift.add(if is_moved { :move(:monday, 1) } else { :change(:border, :monday, -1) })

  // Both keep clear of the limits and cut the power station, so a tonne is too little to change
  // for.
  shift.adopt(planner.propose(shift.run, shift.forecast))
  shift.set(:border, 450, 0, 24)
  shift.set(:power, 0, 71, 72)
  fixed = copy shift.schedule
  shift.set(:border, 448, 0, 1)
  plan = advice.recommend(shift.run, shift.forecast, shift.schedule, fixed)
  expect shortfalls.is_cut(plan.cuts, :border, :monday) == not is_moved
}
