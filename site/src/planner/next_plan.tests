import test_tabs { wait }
import ../page_steps { cut_to, run_hours, saved_shift, switch, text_of, work_hours, worked }
import ../rules/calendar { shift_hours }
import ../rules/outages { Fix }
import ../rules/scenarios { Scenario }
import ./plan_checks { homes_limit, homes_short, is_worth_a_quiet_change, plainly_better_move }

with test_tabs

test "a cut that's no longer needed is dropped, and the clock runs on" {
  set_time_limit(120s)
  tab = worked(:tired_machines, 35, [:repair, :repair], is_advised: true)
  expect cut_to(tab, "Power station") > 0
  tab.click("Run")
  wait(1500ms)
  expect text_of(tab, ".clock") == "Tuesday 12:00" and tab.is_visible("Pause")
  expect text_of(tab, ".verdict").ends_with("meets every delivery still to come.")
  expect tab.is_visible("Your schedule follows this plan.")
}

test "with the switch off, a fresher plan is offered and not adopted" {
  set_time_limit(120s)
  tab = worked(:tired_machines, 35, [:repair, :repair], is_advised: true)
  tab.click(switch)
  before = saved_shift(tab).schedule
  run_hours(tab, 1)
  expect (text_of(tab, ".own b"), text_of(tab, ".advised b")) == ("155 t short", "Nobody short")
  expect saved_shift(tab).schedule == before
}

test "a dispatcher who lets an offer go by still isn't offered a cut to someone new" {
  set_time_limit(5m)
  tab = worked(:long_night, 53, [:spare], is_advised: true)
  tab.click(switch)
  var offers = 0
  for _ in 54..67 {
    run_hours(tab, 1)
    if saved_shift(tab).has_news() { continue }
    expect cut_to(tab, "Border") == 0
    if tab.is_visible("Adopt this plan") { offers += 1 }
  }

  expect offers > 1
}

test "in a quiet hour, the plan changes just when a new one is worth it or homes need it" {
  set_time_limit(10m)
  (scenario, fix) = each(
    (Scenario.tired_machines, Fix.repair),
    (Scenario.tired_machines, Fix.spare),
    (Scenario.long_night, Fix.repair),
    (Scenario.long_night, Fix.spare),
  )

  tab = worked(scenario, 0, [], is_advised: true)
  fixes = [fix; 3]
  for _ in 1..shift_hours {
    followed = saved_shift(tab).schedule
    work_hours(tab, 1, fixes)
    seen = saved_shift(tab)
    (run, forecast) = (seen.run, seen.forecast)
    cuts = Plan(run, forecast, seen.schedule).cuts
    expect homes_short(cuts) <= homes_limit(run, forecast, followed)
    if seen.has_news() { continue }
    old_cuts = Plan(run, forecast, followed).cuts
    if seen.schedule != followed {
      expect is_worth_a_quiet_change(old_cuts, cuts)
        or homes_short(old_cuts) > homes_limit(run, forecast, followed)
    } else if cuts != [] {
      anew = planner.refine(run, forecast, followed, planner.propose(run, forecast))
      expect not is_worth_a_quiet_change(cuts, Plan(run, forecast, anew).cuts)
    }
  }
}

test "a schedule that's changed by hand and stands as the plan can't be plainly bettered either" {
  set_time_limit(120s)
  tab = worked(:tired_machines, 29, [:spare, :spare], is_advised: false)
  tab.click("Adopt this plan")
  tab.click("3 hours")
  tab.type("Border flow", "530")
  tab.press_in("Border flow", "tab")
  if tab.is_visible("Adopt this plan") { tab.click("Adopt this plan") }
  seen = saved_shift(tab)
  expect plainly_better_move(seen.run, seen.forecast, seen.schedule) == none
}
