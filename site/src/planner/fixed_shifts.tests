// How good the plans are, as the page shows them in the four fixed shifts.
import test_tabs { css }
import ../page_steps {
  cut_to, listed_weighted_shortfall, run_hours, saved_shift, send_cold_snap, switch, text_of,
  work_hours, worked,
}
import ../rules/advice { Plan }
import ../rules/calendar { shift_hours }
import ../rules/outages { Fix }
import ../rules/scenarios { Scenario }
import ../rules/shortfalls
import ./benchmarks
import ./plan_checks {
  cuts_with_gas_in_hand, has_room, needless_return, plainly_better_move, way_to_keep_clear,
}

with test_tabs

test "the border isn't cut by a few tonnes that a faster flow would deliver" {
  set_time_limit(120s)
  tab = worked(:tired_machines, 63, [each(Fix.all), :repair, :repair], is_advised: true)

  // Only the power station is cut at this trip, and by little enough to keep the whole shift's
  // weighted shortfall within 950, of which Tuesday takes 858.
  expect listed_weighted_shortfall(tab) == cut_to(tab, "Power station") <= 92
}

test "a large cut is no more than 2% over what one slider is known to reach" {
  set_time_limit(120s)
  (scenario, hour, fix, is_advised, most) = each(
    (Scenario.first_frost, 39, Fix.repair, false, 5690),
    (Scenario.tired_machines, 29, Fix.spare, false, 1700),
    (Scenario.tired_machines, 29, Fix.spare, true, 912),
    (Scenario.long_night, 40, Fix.repair, false, 32_530),
  )

  expect 0 < listed_weighted_shortfall(worked(scenario, hour, [fix, fix], is_advised)) <= most
}

test "homes aren't cut where the others can bear it" {
  set_time_limit(120s)
  tab = worked(:first_frost, 31, [], is_advised: true)
  send_cold_snap(tab, 18)
  for label in ["Trip", "Trip Brook"] { tab.click(label) }
  expect not text_of(tab, ".repair .who").contains("Homes")
  tab.click(Fix.repair.label)
  expect cut_to(tab, "Homes") == 0 and 0 < listed_weighted_shortfall(tab) <= 8100
}

test "homes lose no more than with the others shut off, and the others are still served" {
  set_time_limit(120s)
  tab = worked(:long_night, 30, [], is_advised: false)
  send_cold_snap(tab, 18)
  for label in ["Trip", "Trip Ashby", Fix.repair.label, "Trip Brook"] { tab.click(label) }
  promised = text_of(tab, ".spare .who")
  tab.click(Fix.spare.label)
  homes = cut_to(tab, "Homes")
  expect 0 < homes <= 1182 and listed_weighted_shortfall(tab) - 10 * homes <= 24_200
  expect promised.starts_with("Homes {homes.with_commas()} t,")
}

test "gas isn't cut just to keep half a bar in hand" {
  set_time_limit(120s)

  // A schedule that comes within 0.2 bar of a floor cuts only 259 t.
  expect 0 < listed_weighted_shortfall(worked(:long_night, 17, [], is_advised: true)) <= 265
}

test "the border isn't told of a cut just to give the power station a few tonnes more" {
  set_time_limit(120s)
  tab = worked(:tired_machines, 29, [each(Fix.all), each(Fix.all)], is_advised: true)
  [cut] = tab.texts(css(".cuts b")) else panic("there should be just one cut")
  expect cut.starts_with("Power station by ")
}

test "the hours that a cut is shown for are those in which its customer then goes short" {
  set_time_limit(120s)
  tab = worked(:tired_machines, 29, [:spare, :spare], is_advised: true)
  shown = text_of(tab, ".cuts span")
  tab.click(switch)  // A later plan would end the cut sooner.
  run_hours(tab, 17)
  readings = saved_shift(tab).run.readings
  first = readings.find_where(it => it.flows.delivered.power < 150_000)
  last = readings.find_last_where(it => it.flows.delivered.power < 150_000)
  expect shown == "Tue 05:00–21:00" and first == 24 + 5 and last == 24 + 20
}

test "Tired machines ends Tuesday with a small cut to the power station, and none to the border" {
  set_time_limit(5m)
  (fix, most) = each((Fix.repair, 880), (Fix.spare, 894))
  tab = worked(:tired_machines, 28, [fix], is_advised: true)
  for _ in 28..48 {
    work_hours(tab, 1, [fix, fix])
    expect cut_to(tab, "Border") == 0
  }

  seen = saved_shift(tab)
  [cut] = shortfalls.all(seen.run, seen.forecast) else panic("there should be just one cut")
  expect cut.customer == :power and cut.tonnes() <= most
}

test "a cut that the border's meter forces is still named" {
  set_time_limit(120s)
  tab = worked(:moving_target, 42, [], is_advised: false)

  // 13,000 - 8,100 - 6 × 600
  expect tab.texts(css(".cuts li"))
    == ["Border by 1,300 t Tuesday’s total Send 1,300 t on Wednesday"]
}

test "the first two shifts serve everyone when every plan is adopted" {
  set_time_limit(120s)
  (scenario, fix) = each(
    (Scenario.first_frost, Fix.repair),
    (Scenario.first_frost, Fix.spare),
    (Scenario.moving_target, Fix.repair),
  )

  tab = worked(scenario, 72, [fix], is_advised: true)
  expect text_of(tab, ".report h2") == "Everyone was served"
  if (scenario, fix) == (:first_frost, :repair) { expect text_of(tab, ".fuel") == "1,650 t" }
}

test "a plan that has no need to run close stays half a bar inside the limits" {
  set_time_limit(120s)

  // The plan at each `hour` serves everyone, and ends every hour from `clear_from` on clear.
  (scenario, hour, fix, clear_from) = each(
    (Scenario.first_frost, 19, Fix.spare, 19),
    (Scenario.long_night, 8, Fix.spare, 8),
    (Scenario.first_frost, 39, Fix.spare, 39),
    (Scenario.first_frost, 39, Fix.repair, 44),  // It has to run close only until Crag is back.
  )

  seen = saved_shift(worked(scenario, hour, [fix], is_advised: true))
  ahead = Plan(seen.run, seen.forecast, seen.schedule)
  expect ahead.cuts == []
  expect ahead.projection.readings[clear_from..].all(reading => has_room(reading.line))
}

// Works a shift with every plan adopted, and tries every slider move at each piece of news, both
// for smaller cuts and for keeping clear of the limits.
fn expect_sound_advice(scenario: Scenario, fixes: [Fix]) {
  tab = worked(scenario, 0, [], is_advised: true)
  for hour in 0..shift_hours {
    seen = saved_shift(tab)
    if hour == 0 or seen.log.last()?.at == hour {
      expect plainly_better_move(seen.run, seen.forecast, seen.schedule) == none
      expect way_to_keep_clear(seen.run, seen.forecast, seen.schedule) == none
      expect needless_return(seen.run, seen.forecast, seen.schedule) == none
      expect not cuts_with_gas_in_hand(seen.run, seen.forecast, seen.schedule)
    }

    work_hours(tab, 1, fixes)
  }

  // The report's "As advised" is that same shift.
  expect benchmarks.as_advised(saved_shift(tab)).run == saved_shift(tab).run
}

test "no slider plainly betters the plan at any news in the shifts that have one trip or none" {
  set_time_limit(5m)
  (scenario, fix) = each(
    (Scenario.first_frost, Fix.repair),
    (Scenario.first_frost, Fix.spare),
    (Scenario.moving_target, Fix.repair),
    (Scenario.long_night, Fix.repair),
    (Scenario.long_night, Fix.spare),
  )

  expect_sound_advice(scenario, [fix])
}

test "no slider plainly betters the plan at any news in Tired machines, whatever the fixes" {
  set_time_limit(5m)
  expect_sound_advice(:tired_machines, [each(Fix.all), each(Fix.all), each(Fix.all)])
}
