import test_tabs
import ../page_steps { run_hours, saved_shift, send_cold_snap, set_reserve, worked }
import ../rules/outages { Fix }
import ../rules/route { Station }
import ../rules/scenarios { Scenario }
import ../rules/shortfalls { Shortfall }
import ./plan_checks { needless_return, plainly_better_move, way_to_keep_clear }

fn unattended(scenario: Scenario, fix: Fix, seed: Int = 0) -> Shift {
  var shift = Shift(scenario, seed)
  while not shift.is_over() {
    for station in Station.all { _ = shift.add(:mend(station, fix)) }
    shift.advance()
  }

  shift
}

fn missed(shift: Shift) -> List<Shortfall> { shortfalls.all(shift.run, shift.forecast) }

test "the first two shifts can be served in full, but not by doing nothing" {
  shift = unattended(each(Scenario.first_frost, Scenario.moving_target), each(Fix.all))
  expect missed(as_advised(shift)) == []
  expect left_alone(shift) == shift and missed(shift) != []
}

test "in the long night the advice keeps homes warm, though someone goes short" {
  set_time_limit(120s)
  short = missed(as_advised(unattended(:long_night, :spare)))
  expect short != [] and short.all(cut => cut.customer != :homes)

  // No other day's total is missed, even by a tonne or two for the sake of the half bar.
  expect short.filter(cut => cut.customer == :border).map(cut => cut.day.name) == ["tuesday"]
}

test "in a surprise, the advice has a lower weighted shortfall than doing nothing" {
  set_time_limit(120s)
  shift = unattended(:surprise, :spare, seed: each(0..12))
  expect shortfalls.weighted_shortfall(missed(as_advised(shift)))
    < shortfalls.weighted_shortfall(missed(shift))
}

test "in a surprise, no slider plainly betters the advice at any news" {
  set_time_limit(5m)
  fix = each(Fix.all)
  var shift = Shift(:surprise, seed: each(0..6))
  while not shift.is_over() {
    for station in Station.all { _ = shift.add(:mend(station, fix)) }
    if shift.now() == 0 or shift.has_news() {
      advised = as_advised(shift)
      expect plainly_better_move(advised.run, advised.forecast, advised.schedule) == none
      expect way_to_keep_clear(advised.run, advised.forecast, advised.schedule) == none
      expect needless_return(advised.run, advised.forecast, advised.schedule) == none
    }

    shift.advance()
  }
}

test "“As advised” takes each plan that came in an hour before the dispatcher's own trouble did"
    with test_tabs {
  set_time_limit(5m)

  // The plan changes at Tue 12:00, and that's the one that runs while the trip is unanswered.
  tab = worked(:tired_machines, 36, [:repair, :repair], is_advised: true)
  if each(false, true) { send_cold_snap(tab, 6) }
  for label in ["Trip", "Trip Crag"] { tab.click(label) }
  run_hours(tab, 2)
  expect as_advised(saved_shift(tab)).run == saved_shift(tab).run
}

test "“As advised” follows a reserve that changes among cuts, and while a trip is unanswered"
    with test_tabs {
  set_time_limit(5m)
  tab = worked(:long_night, 20, [], is_advised: true)
  for (hours, tonnes) in [(0, 6000), (4, 4000), (16, 5000), (3, 0), (0, 8640), (7, 0)] {
    run_hours(tab, hours)
    set_reserve(tab, tonnes)
    if tab.is_visible("Compressor trip") { tab.click(Fix.spare.label) }
  }

  run_hours(tab, 8)
  expect as_advised(saved_shift(tab)).run == saved_shift(tab).run
}
