// What the desk saves, and what a reload brings back.
import test_tabs { BrowserTab, css, open_blank_tab, open_tab, wait }
import ./page_steps {
  begin, cut_to, run_hours, saved_shift, set_reserve, switch, text_of, work_hours, worked,
}
import ./planner/benchmarks
import ./rules/outages { Fix }

with test_tabs

test "a reload brings the shift back, with its schedule and its trouble" {
  tab = open_tab("/")
  tab.click("Shifts")
  tab.click("Surprise me")
  tab.click("Adopt this plan")
  run_hours(tab, 3)
  tab.type("New total, in tonnes", "11000")
  tab.click("Revise the order")
  tab.type("Brook load", "77")
  figures = css(".clock, .pressure, .balance dd, .crossed, .outcome, .logbook li, .value")
  before = tab.texts(figures)
  tab.reload()
  expect tab.texts(figures) == before and tab.texts(css(".clock")) == ["Monday 03:00"]
}

test "a save that can't be read starts the first shift" {
  tab = open_tab("/")
  run_hours(tab, 2)
  text = tab.stored(:local, "shift") else panic("the shift wasn't saved")
  expect text.contains(`"now":2`)
  tab.store(:local, "shift", text.replace(`"now":2`, `"now":99`))
  tab.reload()
  expect tab.texts(css(".clock")) == ["Monday 00:00"]
}

test "two tabs work their shifts apart, and the last change is the one that's kept" {
  (first, second) = (open_tab("/"), open_tab("/"))
  for _ in 0..2 {
    run_hours(first, 2)
    run_hours(second, 1)
  }

  expect first.texts(css(".clock")) == ["Monday 04:00"]
  first.reload()
  expect first.texts(css(".clock")) == ["Monday 02:00"]
}

test "a reload leaves the switch on, and the next revision is planned for" {
  set_time_limit(120s)
  tab = worked(:first_frost, 3, [], is_advised: true)
  before = saved_shift(tab).schedule
  tab.reload()
  expect tab.is_checked(switch) and saved_shift(tab).schedule == before
  run_hours(tab, 21)
  expect tab.texts(css(".bulletin .item")) == ["Monday’s border total was met."]
}

test "a reload in a quiet hour offers what was offered before it, and no cut to someone new" {
  set_time_limit(120s)

  // At Tue 19:00 a new plan would cut the border, and at Tue 12:00 one would cut nobody.
  (fix, hour, is_offered) = each((Fix.spare, 42, false), (Fix.repair, 35, true))
  tab = worked(:tired_machines, hour, [fix, fix], is_advised: true)
  tab.click(switch)
  run_hours(tab, 1)
  before = text_of(tab, ".recommendation")
  for _ in 0..2 {
    tab.reload()
    expect text_of(tab, ".recommendation") == before and cut_to(tab, "Border") == 0
    expect tab.is_visible("Adopt this plan") == is_offered
  }
}

test "a reload leaves the switch off after a slider has turned it off" {
  tab = worked(:first_frost, 0, [], is_advised: true)
  tab.type("Brook load", "77")

  // The reload may come while the slider is still held.
  if each(true, false) { tab.press_in("Brook load", "tab") }
  tab.reload()
  expect not tab.is_checked(switch) and tab.value("Brook load") == "77"
}

test "a plan that comes during a touch that leaves no mark is adopted, and outlasts a reload" {
  set_time_limit(120s)
  tab = open_blank_tab()
  tab.add_touch_screen()
  tab.resize(1440, 1400)
  tab.visit("/")
  tab.click(switch)
  run_hours(tab, 8)
  tab.click("Run")

  // This stroke stays in the hours that have gone.
  tab.finger_down(css(".control-ashby .plot"), 2.0, 50.0)
  tab.finger_move(css(".control-ashby .plot"), 30.0, 50.0)
  wait(1500ms)
  expect text_of(tab, ".clock") == "Monday 09:00" and text_of(tab, ".own b") == "447 t short"
  match each("canceled", "lifted", "still down") {
    "canceled" => tab.cancel_touch()
    "lifted" => tab.finger_up()
    else => {}
  }

  tab.reload()
  expect tab.is_checked(switch)
  expect text_of(tab, ".verdict").ends_with("meets every delivery still to come.")
}

test "a shift that was saved without the switch opens with it off" {
  tab = open_blank_tab()
  hours = List.filled(shift_hours, `{"loads":[86,77,44],"border":450,"power":100}`).join(",")
  tab.store(
    :local,
    "shift",
    `{"scenario":"long_night","seed":7,"now":3,"schedule":{"hours":[` + hours + `]},"added":[]}`,
  )
  tab.visit("/")
  expect text_of(tab, ".clock") == "Monday 03:00" and tab.value("Brook load") == "77"
  expect not tab.is_checked(switch) and text_of(tab, ".kept") == "0 t"
}

test "an older save whose plan cuts homes too far gets a new plan, which the switch adopts" {
  set_time_limit(120s)
  tab = open_blank_tab()
  hours = List.filled(shift_hours, `{"loads":[86,55,44],"border":450,"power":100}`).join(",")
  tab.store(
    :local,
    "shift",
    `{"scenario":"tired_machines","seed":0,"now":29,"schedule":{"hours":[`
      + hours
      + `]},"added":[`
      + `{"at":7,"event":{"mend":["crag","spare"]}},{"at":29,"event":{"mend":["ashby","repair"]}}`
      + `],"is_automatic":true}`,
  )
  tab.visit("/")
  expect text_of(tab, ".clock") == "Tuesday 05:00" and tab.is_checked(switch)
  expect tab.is_visible("Your schedule follows this plan.")
  expect cut_to(tab, "Homes") == 0 and cut_to(tab, "Border") < 2000
}

// A save that an earlier build wrote, at the moment that the next test reaches.
const earlier_save: Str = embed "saves/move_and_reserve.json"

test "the plan after a move and a new reserve comes back from a reload, and from an earlier save" {
  set_time_limit(5m)
  tab = begin("The long night")
  tab.click("Adopt this plan")
  run_hours(tab, 24)
  for label in ["Trip", "Trip Ashby", "Start the spare unit", "Send 1,059 t on Wednesday"] {
    tab.click(label)
  }

  set_reserve(tab, 4000)
  expect tab.texts(css(".cuts li"))
    == ["Power station by 3,873 t Tue 00:00–23:00", "Power station by 206 t Wed 01:00–20:00"]
  expect text_of(tab, ".extra") == "It burns 21 t more fuel than a plan with no reserve."
  before = text_of(tab, ".recommendation")
  tab.reload()
  expect text_of(tab, ".recommendation") == before

  other = open_blank_tab(browser: "other")
  other.store(:local, "shift", earlier_save)
  other.visit("/")
  expect text_of(other, ".recommendation") == before
}

type Act =
  | flip
  | adopt
  | run(hours: u8)
  | slide(Control, value: u8)
  | undo
  | reserve(hundreds: u8)
  | begin(Scenario)
  | reload

type Acts = List<Act> where it.size <= 8

// What a dispatcher would come back to. With the switch on, that includes the plan.
fn as_left(tab: BrowserTab) -> (Bool, List<Text?>, List<Text>) {
  is_on = tab.is_visible(switch) and tab.is_checked(switch)
  lines = Control.all.map(it => tab.attribute(css(".control-{it.name} polyline.own"), "points"))
  (
    is_on,
    lines,
    tab.texts(
      css(
        if is_on { ".clock, .pressure, .kept, .recommendation" } else { ".clock, .pressure, .kept" }
      )
    ),
  )
}

test "a reload brings back the shift and who adopts its plans, whatever was done before" (
  is_advised: Bool,
  acts: Acts,
) {
  set_time_limit(10m)
  tab = open_tab("/")
  if is_advised { tab.click(switch) }
  for act in acts + [:reload] {
    match act {
      :flip => tab.click(switch)
      :adopt => if tab.is_visible("Adopt this plan") { tab.click("Adopt this plan") }
      :run(hours) => work_hours(tab, hours % 8, [Fix.spare; 9])
      :slide(control, value) => {
        tab.type(control.label, "{value % 101}")
        tab.press_in(control.label, "tab")
      }
      :undo => if tab.is_enabled("Undo") { tab.click("Undo") }
      :reserve(hundreds) => {
        tab.type("Reserve, in tonnes", "{Int(hundreds) % 87 * 100}")
        tab.press_in("Reserve, in tonnes", "enter")
      }
      :begin(scenario) => {
        tab.click("Shifts")
        tab.click(scenario.label)
      }
      :reload => {
        before = as_left(tab)
        tab.reload()
        expect as_left(tab) == before
      }
    }
  }
}

test "with the switch on, a shift that's reloaded again and again still goes as advised" {
  set_time_limit(5m)
  tab = worked(:long_night, 0, [], is_advised: true)
  for hour in 0..shift_hours {
    run_hours(tab, 1)
    if hour % 3 == 0 { tab.reload() }
    if tab.is_visible("Compressor trip") { tab.click(Fix.spare.label) }
  }

  expect benchmarks.as_advised(saved_shift(tab)).run == saved_shift(tab).run
}
