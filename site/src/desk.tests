import test_tabs { BrowserTab, css, open_blank_tab, open_tab, wait }
import ./page_steps {
  begin, cut_to, dips, listed_weighted_shortfall, number_in, run_hours, saved_shift, send_cold_snap,
  set_reserve, slide, switch, text_of, work_hours, worked,
}
import ./planner/benchmarks
import ./planner/plan_checks {
  cuts_with_gas_in_hand, has_room, homes_limit, homes_short, is_worth_a_quiet_change,
  needless_return, plainly_better_move, way_to_keep_clear,
}
import ./planner/planner
import ./rules/outages { Fix }

with test_tabs

test "the border isn't cut by a few tonnes that a faster flow would deliver" {
  set_time_limit(120s)
  tab = worked(:tired_machines, 63, [each(Fix.all), :repair, :repair], is_advised: true)

  // Gas that Tuesday's fresher plans spent is missed at this trip, by the power station alone.
  // The owner allows 950 for the shift, and Tuesday takes 858.
  expect listed_weighted_shortfall(tab) == cut_to(tab, "Power station") <= 92
}

test "a large cut is no more than 2% over what one slider is known to reach" {
  set_time_limit(120s)
  (scenario, hour, fix, is_advised, most) = each(
    (Scenario.first_frost, 39, Fix.repair, false, 5690),
    (Scenario.tired_machines, 29, Fix.spare, false, 1700),
    (Scenario.tired_machines, 29, Fix.spare, true, 912),
    (Scenario.long_night, 40, Fix.repair, false, 32_530),
  )

  expect 0 < listed_weighted_shortfall(worked(scenario, hour, [fix, fix], is_advised)) <= most
}

test "homes aren't cut where the others can bear it" {
  set_time_limit(120s)
  tab = worked(:first_frost, 31, [], is_advised: true)
  send_cold_snap(tab, 18)
  for label in ["Trip", "Trip Brook"] { tab.click(label) }
  expect not text_of(tab, ".repair .who").contains("Homes")
  tab.click(Fix.repair.label)
  expect cut_to(tab, "Homes") == 0 and 0 < listed_weighted_shortfall(tab) <= 8100
}

test "homes lose no more than with the others shut off, and the others are still served" {
  set_time_limit(120s)
  tab = worked(:long_night, 30, [], is_advised: false)
  send_cold_snap(tab, 18)
  for label in ["Trip", "Trip Ashby", Fix.repair.label, "Trip Brook"] { tab.click(label) }
  promised = text_of(tab, ".spare .who")
  tab.click(Fix.spare.label)
  homes = cut_to(tab, "Homes")
  expect 0 < homes <= 1182 and listed_weighted_shortfall(tab) - 10 * homes <= 24_200
  expect promised.starts_with("Homes {homes.with_commas()} t,")
}

test "gas isn't cut just to keep half a bar in hand" {
  set_time_limit(120s)

  // A schedule that comes within 0.2 bar of a floor is known to cut only 259 t.
  expect 0 < listed_weighted_shortfall(worked(:long_night, 17, [], is_advised: true)) <= 265
}

test "the border isn't told of a cut just to give the power station a few tonnes more" {
  set_time_limit(120s)
  tab = worked(:tired_machines, 29, [each(Fix.all), each(Fix.all)], is_advised: true)
  [cut] = tab.texts(css(".cuts b")) else panic("there should be just one cut")
  expect cut.starts_with("Power station by ")
}

test "the hours that a cut is shown for are those in which its customer then goes short" {
  set_time_limit(120s)
  tab = worked(:tired_machines, 29, [:spare, :spare], is_advised: true)
  shown = text_of(tab, ".cuts span")
  tab.click(switch)  // A later plan would end the cut sooner.
  run_hours(tab, 17)
  readings = saved_shift(tab).run.readings
  first = readings.find_where(it => it.flows.delivered.power < 150_000)
  last = readings.find_last_where(it => it.flows.delivered.power < 150_000)
  expect shown == "Tue 05:00–21:00" and first == 24 + 5 and last == 24 + 20
}

test "a cut that's no longer needed is dropped, and the clock runs on" {
  set_time_limit(120s)
  tab = worked(:tired_machines, 35, [:repair, :repair], is_advised: true)
  expect cut_to(tab, "Power station") > 0
  tab.click("Run")
  wait(1500ms)
  expect text_of(tab, ".clock") == "Tuesday 12:00" and tab.is_visible("Pause")
  expect text_of(tab, ".verdict").ends_with("meets every delivery still to come.")
  expect tab.is_visible("Your schedule follows this plan.")
}

test "Tired machines ends Tuesday with a small cut to the power station, and none to the border" {
  set_time_limit(5m)
  (fix, most) = each((Fix.repair, 880), (Fix.spare, 894))
  tab = worked(:tired_machines, 28, [fix], is_advised: true)
  for _ in 28..48 {
    work_hours(tab, 1, [fix, fix])
    expect cut_to(tab, "Border") == 0
  }

  seen = saved_shift(tab)
  [cut] = shortfalls.all(seen.run, seen.forecast) else panic("there should be just one cut")
  expect cut.customer == :power and cut.tonnes() <= most
}

test "with the switch off, a fresher plan is offered and not adopted" {
  set_time_limit(120s)
  tab = worked(:tired_machines, 35, [:repair, :repair], is_advised: true)
  tab.click(switch)
  before = saved_shift(tab).schedule
  run_hours(tab, 1)
  expect (text_of(tab, ".own b"), text_of(tab, ".advised b")) == ("155 t short", "Nobody short")
  expect saved_shift(tab).schedule == before
}

test "a dispatcher who lets an offer go by still isn't offered a cut to someone new" {
  set_time_limit(5m)
  tab = worked(:long_night, 53, [:spare], is_advised: true)
  tab.click(switch)
  var offers = 0
  for _ in 54..67 {
    run_hours(tab, 1)
    if saved_shift(tab).has_news() { continue }
    expect cut_to(tab, "Border") == 0
    if tab.is_visible("Adopt this plan") { offers += 1 }
  }

  expect offers > 1
}

test "a cut that the border's meter forces is still named" {
  set_time_limit(120s)
  tab = worked(:moving_target, 42, [], is_advised: false)

  // 13,000 - 8,100 - 6 × 600
  expect tab.texts(css(".cuts li"))
    == ["Border by 1,300 t Tuesday’s total Send 1,300 t on Wednesday"]
}

test "the first two shifts serve everyone when every plan is adopted" {
  set_time_limit(120s)
  (scenario, fix) = each(
    (Scenario.first_frost, Fix.repair),
    (Scenario.first_frost, Fix.spare),
    (Scenario.moving_target, Fix.repair),
  )

  tab = worked(scenario, 72, [fix], is_advised: true)
  expect text_of(tab, ".report h2") == "Everyone was served"
  if (scenario, fix) == (:first_frost, :repair) { expect text_of(tab, ".fuel") == "1,650 t" }
}

test "a plan that has no need to run close stays half a bar inside the limits" {
  set_time_limit(120s)
  (scenario, hour, fix, clear_from) = each(
    (Scenario.first_frost, 19, Fix.spare, 19),  // The search used to stop at 0.47 bar.
    (Scenario.long_night, 8, Fix.spare, 8),
    (Scenario.first_frost, 39, Fix.spare, 39),   // The old schedule was kept, at 0.30 bar.
    (Scenario.first_frost, 39, Fix.repair, 44),  // It has to run close only until Crag is back.
  )

  seen = saved_shift(worked(scenario, hour, [fix], is_advised: true))
  ahead = Plan(seen.run, seen.forecast, seen.schedule)
  expect ahead.cuts == []
  expect ahead.projection.readings[clear_from..].all(reading => has_room(reading.line))
}

// Works a shift with every plan adopted, and tries every slider move at each piece of news, both
// for smaller cuts and for keeping clear of the limits.
fn expect_sound_advice(scenario: Scenario, fixes: [Fix]) {
  tab = worked(scenario, 0, [], is_advised: true)
  for hour in 0..shift_hours {
    seen = saved_shift(tab)
    if hour == 0 or seen.log.last()?.at == hour {
      expect plainly_better_move(seen.run, seen.forecast, seen.schedule) == none
      expect way_to_keep_clear(seen.run, seen.forecast, seen.schedule) == none
      expect needless_return(seen.run, seen.forecast, seen.schedule) == none
      expect not cuts_with_gas_in_hand(seen.run, seen.forecast, seen.schedule)
    }

    work_hours(tab, 1, fixes)
  }

  // The report's "As advised" is that same shift.
  expect benchmarks.as_advised(saved_shift(tab)).run == saved_shift(tab).run
}

test "no slider plainly betters the plan at any news in the shifts that have one trip or none" {
  set_time_limit(5m)
  (scenario, fix) = each(
    (Scenario.first_frost, Fix.repair),
    (Scenario.first_frost, Fix.spare),
    (Scenario.moving_target, Fix.repair),
    (Scenario.long_night, Fix.repair),
    (Scenario.long_night, Fix.spare),
  )

  expect_sound_advice(scenario, [fix])
}

test "no slider plainly betters the plan at any news in Tired machines, whatever the fixes" {
  set_time_limit(5m)
  expect_sound_advice(:tired_machines, [each(Fix.all), each(Fix.all), each(Fix.all)])
}

test "in a quiet hour, the plan changes just when a new one is worth it or homes need it" {
  set_time_limit(10m)
  (scenario, fix) = each(
    (Scenario.tired_machines, Fix.repair),
    (Scenario.tired_machines, Fix.spare),
    (Scenario.long_night, Fix.repair),
    (Scenario.long_night, Fix.spare),
  )

  tab = worked(scenario, 0, [], is_advised: true)
  fixes = [fix; 3]
  for _ in 1..shift_hours {
    followed = saved_shift(tab).schedule
    work_hours(tab, 1, fixes)
    seen = saved_shift(tab)
    (run, forecast) = (seen.run, seen.forecast)
    cuts = Plan(run, forecast, seen.schedule).cuts
    expect homes_short(cuts) <= homes_limit(run, forecast, followed)
    if seen.has_news() { continue }
    old_cuts = Plan(run, forecast, followed).cuts
    if seen.schedule != followed {
      expect is_worth_a_quiet_change(old_cuts, cuts)
        or homes_short(old_cuts) > homes_limit(run, forecast, followed)
    } else if cuts != [] {
      anew = planner.refine(run, forecast, followed, planner.propose(run, forecast))
      expect not is_worth_a_quiet_change(cuts, Plan(run, forecast, anew).cuts)
    }
  }
}

test "a schedule that's changed by hand and stands as the plan can't be plainly bettered either" {
  set_time_limit(120s)
  tab = worked(:tired_machines, 29, [:spare, :spare], is_advised: false)
  tab.click("Adopt this plan")
  tab.click("3 hours")
  tab.type("Border flow", "530")
  tab.press_in("Border flow", "tab")
  if tab.is_visible("Adopt this plan") { tab.click("Adopt this plan") }
  seen = saved_shift(tab)
  expect plainly_better_move(seen.run, seen.forecast, seen.schedule) == none
}

test "a reload leaves the switch on, and the next revision is planned for" {
  set_time_limit(120s)
  tab = worked(:first_frost, 3, [], is_advised: true)
  before = saved_shift(tab).schedule
  tab.reload()
  expect tab.is_checked(switch) and saved_shift(tab).schedule == before
  run_hours(tab, 21)
  expect tab.texts(css(".bulletin .item")) == ["Monday’s border total was met."]
}

test "a reload in a quiet hour offers what was offered before it, and no cut to someone new" {
  set_time_limit(120s)

  // At Tue 19:00 a new plan would cut the border, and at Tue 12:00 one would cut nobody.
  (fix, hour, is_offered) = each((Fix.spare, 42, false), (Fix.repair, 35, true))
  tab = worked(:tired_machines, hour, [fix, fix], is_advised: true)
  tab.click(switch)
  run_hours(tab, 1)
  before = text_of(tab, ".recommendation")
  for _ in 0..2 {
    tab.reload()
    expect text_of(tab, ".recommendation") == before and cut_to(tab, "Border") == 0
    expect tab.is_visible("Adopt this plan") == is_offered
  }
}

test "a reload leaves the switch off after a slider has turned it off" {
  tab = worked(:first_frost, 0, [], is_advised: true)
  tab.type("Brook load", "77")

  // The reload may come while the slider is still held.
  if each(true, false) { tab.press_in("Brook load", "tab") }
  tab.reload()
  expect not tab.is_checked(switch) and tab.value("Brook load") == "77"
}

test "a plan that comes during a touch that leaves no mark is adopted, and outlasts a reload" {
  set_time_limit(120s)
  tab = open_blank_tab()
  tab.add_touch_screen()
  tab.resize(1440, 1400)
  tab.visit("/")
  tab.click(switch)
  run_hours(tab, 8)
  tab.click("Run")

  // This stroke stays in the hours that have gone.
  tab.finger_down(css(".control-ashby .plot"), 2.0, 50.0)
  tab.finger_move(css(".control-ashby .plot"), 30.0, 50.0)
  wait(1500ms)
  expect text_of(tab, ".clock") == "Monday 09:00" and text_of(tab, ".own b") == "447 t short"
  match each("canceled", "lifted", "still down") {
    "canceled" => tab.cancel_touch()
    "lifted" => tab.finger_up()
    else => {}
  }

  tab.reload()
  expect tab.is_checked(switch)
  expect text_of(tab, ".verdict").ends_with("meets every delivery still to come.")
}

test "a shift that was saved without the switch opens with it off" {
  tab = open_blank_tab()
  hours = List.filled(shift_hours, `{"loads":[86,77,44],"border":450,"power":100}`).join(",")
  tab.store(
    :local,
    "shift",
    `{"scenario":"long_night","seed":7,"now":3,"schedule":{"hours":[` + hours + `]},"added":[]}`,
  )
  tab.visit("/")
  expect text_of(tab, ".clock") == "Monday 03:00" and tab.value("Brook load") == "77"
  expect not tab.is_checked(switch) and text_of(tab, ".kept") == "0 t"
}

test "an older save whose plan cuts homes too far gets a new plan, which the switch adopts" {
  set_time_limit(120s)
  tab = open_blank_tab()
  hours = List.filled(shift_hours, `{"loads":[86,55,44],"border":450,"power":100}`).join(",")
  tab.store(
    :local,
    "shift",
    `{"scenario":"tired_machines","seed":0,"now":29,"schedule":{"hours":[`
      + hours
      + `]},"added":[`
      + `{"at":7,"event":{"mend":["crag","spare"]}},{"at":29,"event":{"mend":["ashby","repair"]}}`
      + `],"is_automatic":true}`,
  )
  tab.visit("/")
  expect text_of(tab, ".clock") == "Tuesday 05:00" and tab.is_checked(switch)
  expect tab.is_visible("Your schedule follows this plan.")
  expect cut_to(tab, "Homes") == 0 and cut_to(tab, "Border") < 2000
}

// A save that an earlier build wrote, at the moment that the next test reaches.
const earlier_save: Str = embed "saves/move_and_reserve.json"

test "the plan after a move and a new reserve comes back from a reload, and from an earlier save" {
  set_time_limit(5m)
  tab = begin("The long night")
  tab.click("Adopt this plan")
  run_hours(tab, 24)
  for label in ["Trip", "Trip Ashby", "Start the spare unit", "Send 1,059 t on Wednesday"] {
    tab.click(label)
  }

  set_reserve(tab, 4000)
  expect tab.texts(css(".cuts li"))
    == ["Power station by 3,873 t Tue 00:00–23:00", "Power station by 206 t Wed 01:00–20:00"]
  expect text_of(tab, ".extra") == "It burns 21 t more fuel than a plan with no reserve."
  before = text_of(tab, ".recommendation")
  tab.reload()
  expect text_of(tab, ".recommendation") == before

  other = open_blank_tab(browser: "other")
  other.store(:local, "shift", earlier_save)
  other.visit("/")
  expect text_of(other, ".recommendation") == before
}

type Act =
  | flip
  | adopt
  | run(hours: u8)
  | slide(Control, value: u8)
  | undo
  | reserve(hundreds: u8)
  | begin(Scenario)
  | reload

type Acts = List<Act> where it.size <= 8

// What a dispatcher would come back to. With the switch on, that includes the plan.
fn as_left(tab: BrowserTab) -> (Bool, List<Text?>, List<Text>) {
  is_on = tab.is_visible(switch) and tab.is_checked(switch)
  lines = Control.all.map(it => tab.attribute(css(".control-{it.name} polyline.own"), "points"))
  (
    is_on,
    lines,
    tab.texts(
      css(
        if is_on { ".clock, .pressure, .kept, .recommendation" } else { ".clock, .pressure, .kept" }
      )
    ),
  )
}

test "a reload brings back the shift and who adopts its plans, whatever was done before" (
  is_advised: Bool,
  acts: Acts,
) {
  set_time_limit(10m)
  tab = open_tab("/")
  if is_advised { tab.click(switch) }
  for act in acts + [:reload] {
    match act {
      :flip => tab.click(switch)
      :adopt => if tab.is_visible("Adopt this plan") { tab.click("Adopt this plan") }
      :run(hours) => work_hours(tab, hours % 8, [Fix.spare; 9])
      :slide(control, value) => {
        tab.type(control.label, "{value % 101}")
        tab.press_in(control.label, "tab")
      }
      :undo => if tab.is_enabled("Undo") { tab.click("Undo") }
      :reserve(hundreds) => {
        tab.type("Reserve, in tonnes", "{Int(hundreds) % 87 * 100}")
        tab.press_in("Reserve, in tonnes", "enter")
      }
      :begin(scenario) => {
        tab.click("Shifts")
        tab.click(scenario.label)
      }
      :reload => {
        before = as_left(tab)
        tab.reload()
        expect as_left(tab) == before
      }
    }
  }
}

test "“As advised” takes each plan that came in an hour before the dispatcher's own trouble did" {
  set_time_limit(5m)

  // The plan changes at Tue 12:00, and that's the one that runs while the trip is unanswered.
  tab = worked(:tired_machines, 36, [:repair, :repair], is_advised: true)
  if each(false, true) { send_cold_snap(tab, 6) }
  for label in ["Trip", "Trip Crag"] { tab.click(label) }
  run_hours(tab, 2)
  expect benchmarks.as_advised(saved_shift(tab)).run == saved_shift(tab).run
}

test "with the switch on, a shift that's reloaded again and again still goes as advised" {
  set_time_limit(5m)
  tab = worked(:long_night, 0, [], is_advised: true)
  for hour in 0..shift_hours {
    run_hours(tab, 1)
    if hour % 3 == 0 { tab.reload() }
    if tab.is_visible("Compressor trip") { tab.click(Fix.spare.label) }
  }

  expect benchmarks.as_advised(saved_shift(tab)).run == saved_shift(tab).run
}

test "a reserve that's set after the long night's trip costs no delivery" {
  set_time_limit(120s)
  tab = worked(:long_night, 40, [:repair], is_advised: true)
  before = ["Homes", "Border", "Power station"].map(customer => cut_to(tab, customer))
  expect before == [1164, 1579, 1020]
  set_reserve(tab, 6000)
  expect tab.is_checked(switch) and tab.is_visible("Your schedule follows this plan.")
  for i, customer in ["Homes", "Border", "Power station"] {
    expect cut_to(tab, customer) <= before[i]
  }

  expect tab.texts(css(".cuts span")).all(span => span.starts_with("Tue"))
  expect dips(tab) == ["Tue 16:00 to Wed 24:00"]
}

test "a reserve of 5,500 t sees everyone through Tired machines, and changes no quiet hour's plan" {
  set_time_limit(5m)
  tab = worked(:tired_machines, 0, [], is_advised: true)
  set_reserve(tab, 5500)
  fixes = [each(Fix.all); 3]
  for hour in 1..=shift_hours {
    followed = saved_shift(tab).schedule
    work_hours(tab, 1, fixes)
    expect saved_shift(tab).has_news() or saved_shift(tab).schedule == followed
    if hour == 29 {
      expect tab.count(css(".cuts")) == 0 and dips(tab)[0].starts_with("Tue 05:00 to ")
    }
  }

  expect text_of(tab, ".report h2") == "Everyone was served"
  expect number_in(text_of(tab, ".fuel")) <= 2100
  expect benchmarks.as_advised(saved_shift(tab)).run == saved_shift(tab).run
}

test "“As advised” follows a reserve that changes among cuts, and while a trip is unanswered" {
  set_time_limit(5m)
  tab = worked(:long_night, 20, [], is_advised: true)
  for (hours, tonnes) in [(0, 6000), (4, 4000), (16, 5000), (3, 0), (0, 8640), (7, 0)] {
    run_hours(tab, hours)
    set_reserve(tab, tonnes)
    if tab.is_visible("Compressor trip") { tab.click(Fix.spare.label) }
  }

  run_hours(tab, 8)
  expect benchmarks.as_advised(saved_shift(tab)).run == saved_shift(tab).run
}
