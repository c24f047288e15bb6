import test_tabs { BrowserTab, css, open_tab }
import ../page_steps {
  begin, cut_to, dips, number_in, run_hours, saved_shift, set_reserve, switch, text_of, work_hours,
  worked,
}
import ../planner/benchmarks
import ../planner/plan_checks { has_room }
import ../rules/calendar { shift_hours }
import ../rules/outages { Fix }

with test_tabs

const field = "Reserve, in tonnes"

test "a change of the reserve is news, and is drawn from now on" {
  tab = open_tab("/")
  expect tab.texts(css(".reserve dd")) == ["3,480 t", "0 t"]
  expect tab.count(css(".reserve-level")) == 0
  run_hours(tab, 2)
  tab.click("Run")
  set_reserve(tab, 4500)
  expect tab.is_visible("Run") and tab.value(field) == ""
  expect tab.texts(css(".reserve dd")) == [text_of(tab, ".in-hand .value"), "4,500 t"]
  expect text_of(tab, ".bulletin .item") == "Reserve changed from 0 t to 4,500 t."
  expect text_of(tab, ".logbook time") == "Mon 02:00"
  expect tab.attribute(css(".reserve-level"), "d") == "M2 4500H72"
}

test "anything but whole tonnes from 0 to 8,640 is refused, with the reason" {
  tab = begin("Moving target")
  set_reserve(tab, 8640)
  for (typed, reason) in [
    ("8,641", "It can’t be over 8,640 t, which is all that a full line has in hand."),
    ("8641", "It can’t be over 8,640 t, which is all that a full line has in hand."),
    ("−1", "It can’t be under 0 t."),
    ("-1", "It can’t be under 0 t."),
    ("4500.5", "It has to be a whole number of tonnes, from 0 to 8,640."),
    ("abc", "It has to be a whole number of tonnes, from 0 to 8,640."),
    ("99999999999999999999", "It has to be a whole number of tonnes, from 0 to 8,640."),
    ("8640", "That’s already the reserve."),
  ] {
    tab.type(field, typed)
    expect text_of(tab, ".refusal") == reason and tab.is_disabled("Set the reserve")
    tab.press_in(field, "enter")
  }

  expect text_of(tab, ".kept") == "8,640 t" and tab.count(css(".logbook li")) == 1
}

test "a reserve may have a plus sign but no stray comma, and an empty field gives no reason" {
  tab = open_tab("/")
  expect text_of(tab, ".refusal") == "" and tab.is_disabled("Set the reserve")
  tab.type(field, "45,00")
  expect text_of(tab, ".refusal") == "It has to be a whole number of tonnes, from 0 to 8,640."
  expect tab.is_disabled("Set the reserve")
  tab.type(field, "+4500")
  tab.click("Set the reserve")
  expect text_of(tab, ".kept") == "4,500 t"
}

test "the reserve leaves the switch alone, outlasts Undo and a reload, and ends with its shift" {
  tab = open_tab("/")
  is_on = each(false, true)
  tab.click(if is_on { switch } else { "Adopt this plan" })
  set_reserve(tab, 4500)
  expect tab.is_checked(switch) == is_on
  tab.click("Undo")
  expect text_of(tab, ".kept") == "4,500 t"
  tab.reload()
  expect text_of(tab, ".kept") == "4,500 t"
  for label in ["Shifts", "Moving target"] { tab.click(label) }
  expect text_of(tab, ".kept") == "0 t"
}

test "the recommendation keeps the reserve, or says when it doesn't and how low it goes" {
  tab = begin("Moving target")
  tab.click(switch)
  expect tab.count(css(".keeping")) == 0
  set_reserve(tab, 100)
  expect text_of(tab, ".keeping p:first-child") == "It keeps the reserve of 100 t."
  set_reserve(tab, 8640)
  drawn = (tab.attribute(css(".in-hand polyline.own"), "points") else "").split(' ').list()
  least = drawn[1..].filter_map(point => point.cut(',').1?.replace(".0", "").to_int()).min() else 0
  expect text_of(tab, ".dips li") == "Mon 00:00 to Wed 24:00 least in hand {least.with_commas()} t"
}

test "a reserve in reach is built within hours, on little more fuel than is known to do it" {
  tab = begin("Moving target")
  expect text_of(tab, ".advised span") == "1,175 t of fuel to go"
  set_reserve(tab, 4500)
  expect text_of(tab, ".advised b") == "Nobody short"
  expect dips(tab) == ["Mon 00:00 to Mon 04:00"]
  expect number_in(text_of(tab, ".advised span")) <= 1420
}

test "a reserve out of reach is neared by the compressors, inside the half bar" {
  tab = begin("Moving target")
  tab.click(switch)
  set_reserve(tab, 8640)
  expect dips(tab) == ["Mon 00:00 to Wed 24:00"] and tab.count(css(".cuts")) == 0
  seen = saved_shift(tab)
  ahead = seen.run.project(seen.forecast, seen.schedule)
  expect ahead.readings.all(reading => has_room(reading.line))
  expect ahead.line_at(24).in_hand() >= 5500
  expect seen.schedule.hours[..24].all(setting => setting.border >= 400)
}

test "a schedule that falls under the reserve for nothing is advised against" {
  set_time_limit(120s)
  tab = begin("Moving target")
  set_reserve(tab, 4500)
  tab.click("Adopt this plan")
  run_hours(tab, each(0, 5))
  expect tab.is_visible("Your schedule follows this plan.")
  before = dips(tab)
  tab.click("3 hours")
  tab.type("Ashby load", "80")
  tab.press_in("Ashby load", "tab")
  expect tab.texts(css(".outcomes b")) == ["Nobody short", "Nobody short"]
  expect tab.is_visible("Adopt this plan") and dips(tab) == before
}

test "a reserve that's lowered or dropped stops burning fuel for the old one" {
  set_time_limit(120s)
  (lower, most) = each((4500, 1420), (0, 1175))
  tab = begin("Moving target")
  set_reserve(tab, each(5000, 8640))
  tab.click("Adopt this plan")
  set_reserve(tab, lower)
  expect number_in(text_of(tab, ".advised span")) <= most
}

fn extra_fuel(tab: BrowserTab) -> Int {
  said = text_of(tab, ".extra").replace("It burns ", "")
  expect said.ends_with(" more fuel than a plan with no reserve.")
  if said.starts_with("no ") { 0 } else { number_in(said) }
}

test "the reserve's fuel is what the plan burns beyond the one that was offered without it" {
  set_time_limit(120s)
  tab = begin("Tired machines")
  if each(false, true) {
    run_hours(tab, 14)
    for label in ["Start the spare unit", "Trip", "Trip Ashby", "Repair the main unit"] {
      tab.click(label)
    }
  }

  unreserved = number_in(text_of(tab, ".advised span"))
  set_reserve(tab, 100)
  expect extra_fuel(tab) == 0 and number_in(text_of(tab, ".advised span")) == unreserved
  set_reserve(tab, 4500)
  extra = number_in(text_of(tab, ".advised span")) - unreserved
  expect extra_fuel(tab) == extra > 100
  tab.click(switch)
  expect extra_fuel(tab) == extra
  tab.reload()
  expect extra_fuel(tab) == extra
}

test "in a quiet hour, the reserve's fuel is what dropping it would then save" {
  set_time_limit(120s)
  tab = begin("Moving target")
  set_reserve(tab, 4500)
  tab.click("Adopt this plan")
  run_hours(tab, 5)
  extra = extra_fuel(tab)
  set_reserve(tab, 0)
  expect extra
    == number_in(text_of(tab, ".own span")) - number_in(text_of(tab, ".advised span"))
    > 100
}

test "a reserve that's set after the long night's trip costs no delivery" {
  set_time_limit(120s)
  tab = worked(:long_night, 40, [:repair], is_advised: true)
  before = ["Homes", "Border", "Power station"].map(customer => cut_to(tab, customer))
  expect before == [1164, 1579, 1020]
  set_reserve(tab, 6000)
  expect tab.is_checked(switch) and tab.is_visible("Your schedule follows this plan.")
  for i, customer in ["Homes", "Border", "Power station"] {
    expect cut_to(tab, customer) <= before[i]
  }

  expect tab.texts(css(".cuts span")).all(span => span.starts_with("Tue"))
  expect dips(tab) == ["Tue 16:00 to Wed 24:00"]
}

test "a reserve of 5,500 t sees everyone through Tired machines, and changes no quiet hour's plan" {
  set_time_limit(5m)
  tab = worked(:tired_machines, 0, [], is_advised: true)
  set_reserve(tab, 5500)
  fixes = [each(Fix.all); 3]
  for hour in 1..=shift_hours {
    followed = saved_shift(tab).schedule
    work_hours(tab, 1, fixes)
    expect saved_shift(tab).has_news() or saved_shift(tab).schedule == followed
    if hour == 29 {
      expect tab.count(css(".cuts")) == 0 and dips(tab)[0].starts_with("Tue 05:00 to ")
    }
  }

  expect text_of(tab, ".report h2") == "Everyone was served"
  expect number_in(text_of(tab, ".fuel")) <= 2100
  expect benchmarks.as_advised(saved_shift(tab)).run == saved_shift(tab).run
}
