import test_tabs { BrowserTab, css, wait }
import ../page_steps {
  begin, cut_to, listed_weighted_shortfall, log, number_in, run_hours, saved_shift, set_reserve,
  slide, switch, text_of, work_hours,
}
import ../planner/benchmarks
import ../planner/plan_checks { plainly_better_move }

with test_tabs

// The three days' border totals, from the table of deliveries.
fn totals(tab: BrowserTab) -> List<Int> {
  rows = tab.texts(css(".deliveries tbody td")).chunks(6).filter(row => row[1] == "Border")
  rows.map(row => number_in(row[2]))
}

fn buttons(tab: BrowserTab) -> List<Text> { tab.texts(css(".cuts button")) }

fn cuts(tab: BrowserTab) -> List<Text> { tab.texts(css(".cuts b")) }

fn revise(tab: BrowserTab, day: Str, total: Int) {
  tab.type("Day", day)
  tab.type("New total, in tonnes", "{total}")
  tab.click("Revise the order")
}

test "one press sends a cut on the next day, with one entry and a plan for both totals" {
  set_time_limit(120s)
  tab = begin("Moving target")
  run_hours(tab, 42)
  expect cuts(tab) == ["Border by 1,300 t"] and totals(tab) == [9900, 13_000, 9300]
  before = log(tab)
  tab.click("Run")
  tab.click("Send 1,300 t on Wednesday")
  said = "1,300 t moved to the next day. Tuesday’s border total is now 11,700 t, and Wednesday’s is 10,600 t."
  for _ in 0..2 {
    wait(5s)
    expect text_of(tab, ".clock") == "Tuesday 18:00" and tab.is_visible("Run")
    expect totals(tab) == [9900, 11_700, 10_600] and log(tab) == [said] + before
    expect text_of(tab, ".advised b") == "Nobody short" and cuts(tab) == []
    expect not tab.is_checked(switch)
    tab.reload()
  }
}

test "Undo leaves a move alone, and a buyer's later change is added to the new total" {
  set_time_limit(120s)
  tab = begin("Moving target")
  slide(tab, "Border flow", 0, "3 hours")
  run_hours(tab, 3)
  revise(tab, "Monday", 13_000)
  expect buttons(tab) == ["Send 400 t on Tuesday"]
  tab.click("Send 400 t on Tuesday")
  expect totals(tab) == [12_600, 11_200, 10_800]
  if each(false, true) { tab.click("Adopt this plan") }
  tab.click("Undo")
  expect totals(tab) == [12_600, 11_200, 10_800]
  run_hours(tab, 3)
  expect totals(tab) == [12_600, 13_400, 10_800]
}

test "only the border's cut has a button, which offers what the next day has room for" {
  set_time_limit(120s)
  tab = begin("The long night")
  run_hours(tab, 40)
  tab.click("Repair the main unit")
  expect cuts(tab).map(cut => cut.cut_text(" by ").0) == ["Homes", "Border", "Power station"]
  expect cuts(tab)[1] == "Border by 6,194 t" and buttons(tab) == ["Send 3,600 t on Wednesday"]
  tab.click("Send 3,600 t on Wednesday")
  expect totals(tab) == [10_800, 8200, 14_400] and buttons(tab) == []
  expect tab.texts(css(".cuts li")).filter(cut => cut.contains("Tuesday’s total")).size == 1
  expect text_of(tab, ".unmoved")
    == "None of it can be moved: Wednesday’s total is already 14,400 t, the most that a day can have."
}

test "a move leaves the switch on, which adopts the new plan and makes no move itself" {
  set_time_limit(120s)
  tab = begin("The long night")
  tab.click(switch)
  run_hours(tab, 40)
  tab.click("Repair the main unit")
  expect totals(tab) == [10_800, 11_800, 10_800]
  tab.click("Send 1,579 t on Wednesday")
  expect totals(tab) == [10_800, 10_221, 12_379]
  expect tab.is_checked(switch) and tab.is_visible("Your schedule follows this plan.")
  expect cuts(tab).filter_map(cut => cut.strip_prefix("Homes by ")).sum(number_in) <= 1164
  seen = saved_shift(tab)
  expect plainly_better_move(seen.run, seen.forecast, seen.schedule) == none

  before = text_of(tab, ".recommendation")
  tab.reload()
  expect tab.is_checked(switch) and text_of(tab, ".recommendation") == before
}

fn spares_homes_and_tuesdays_total(tab: BrowserTab) -> Bool {
  cut_to(tab, "Homes") == 0 and not tab.texts(css(".cuts span")).has("Tuesday’s total")
}

test "a small cut that has been moved doesn't come back" {
  set_time_limit(5m)
  tab = begin("The long night")
  tab.click(switch)
  run_hours(tab, 35)
  tab.click("Send 5 t on Wednesday")
  expect spares_homes_and_tuesdays_total(tab) and listed_weighted_shortfall(tab) <= 224
  run_hours(tab, 5)
  tab.click("Repair the main unit")
  run_hours(tab, 32)
  wait(100ms)
  rows = tab.texts(css(".report tbody td")).chunks(4).list()
  expect rows.size == 7 and rows.all(row => row[1] == row[2])
}

test "a large cut that has been moved doesn't come back before midnight" {
  set_time_limit(5m)
  tab = begin("The long night")
  tab.click(switch)
  run_hours(tab, 40)
  for label in ["Start the spare unit", "Send 798 t on Wednesday"] { tab.click(label) }
  expect spares_homes_and_tuesdays_total(tab) and listed_weighted_shortfall(tab) <= 3950
  run_hours(tab, 8)
  expect log(tab).has("Tuesday’s border total was met.")
}

test "a cut that has been moved doesn't come back with the switch off, nor with a reload" {
  set_time_limit(5m)
  tab = begin("The long night")
  tab.click("Adopt this plan")
  run_hours(tab, 24)
  for label in ["Trip", "Trip Ashby", "Start the spare unit", "Send 1,059 t on Wednesday"] {
    tab.click(label)
  }

  expect spares_homes_and_tuesdays_total(tab) and listed_weighted_shortfall(tab) <= 4200
  before = text_of(tab, ".recommendation")
  tab.reload()
  expect text_of(tab, ".recommendation") == before
}

// The button that would move all of a cut, and that cut's span, if the plan has such a cut.
fn whole_move(tab: BrowserTab) -> (Text, Text)? {
  for cut in tab.texts(css(".cuts li")) {
    (amount, some(rest)) = cut.replace("Border by ", "").cut_text(" t ") else continue
    (day, some(button)) = rest.cut_text(" total ") else continue
    if button.starts_with("Send {amount} t") { return (button, "{day} total") }
  }

  none
}

test "whenever a whole cut is moved, the new plan spares that day and is hardly worse for it" {
  set_time_limit(10m)
  (name, is_advised, reserve, hour) = each(
    ("First frost", true, 0, 27),
    ("First frost", false, 0, 14),
    ("First frost", false, 0, 20),
    ("The long night", true, 4000, 27),
    ("Moving target", false, 0, 38),
    ("Tired machines", false, 4000, 14),
    ("The long night", true, 0, 20),
  )

  tab = begin(name)
  if is_advised { tab.click(switch) }
  if reserve > 0 { set_reserve(tab, reserve) }
  work_hours(tab, hour, [:repair, :repair])
  for label in ["Trip", "Trip Ashby", "Repair the main unit"] { tab.click(label) }
  (button, span) = whole_move(tab) else panic("there should be a whole cut to move")
  (homes, weight) = (cut_to(tab, "Homes"), listed_weighted_shortfall(tab))
  tab.click(button)
  (new_homes, new_weight) = (cut_to(tab, "Homes"), listed_weighted_shortfall(tab))
  expect new_homes < homes or new_weight <= weight + max(weight / 50, 10)

  // Nor is the cut brought back by a reload, by another reserve or by following the plan.
  for step in ["move", "reload", "reserve", "adopt", "hour", "hour"] {
    match step {
      "reload" => tab.reload()
      "reserve" => set_reserve(tab, if reserve > 0 { 0 } else { 3000 })
      "adopt" => tab.press_in("One hour", "a")
      "hour" => run_hours(tab, 1)
      else => {}
    }

    expect (step, tab.texts(css(".cuts span")).has(span)) == (step, false)
  }

  seen = saved_shift(tab)
  if is_advised { expect benchmarks.as_advised(seen).run == seen.run }
}

test "a cut of Wednesday's total has no button" {
  set_time_limit(120s)
  tab = begin("Moving target")
  run_hours(tab, 67)
  expect tab.texts(css(".cuts span")) == ["Wednesday’s total"]
  expect buttons(tab) == [] and tab.count(css(".unmoved")) == 0
}

test "what was ordered for the hours gone stays where it is, and the console says so" {
  set_time_limit(120s)
  tab = begin("First frost")
  slide(tab, "Border flow", 0, "Rest of today")
  run_hours(tab, 22)

  // Nothing has crossed, and the last two hours' orders are 480 t each.
  expect cuts(tab)[0] == "Border by 10,050 t"
  tab.click("Send 960 t on Tuesday")
  expect totals(tab) == [10_290, 11_760, 10_800] and cuts(tab)[0] == "Border by 9,090 t"
  expect text_of(tab, ".unmoved")
    == "None of it can be moved: all of Monday’s total has crossed or was ordered for hours that have gone."
}

test "a new plan's own cut can be moved again, but not by the second half of a double click" {
  set_time_limit(120s)
  tab = begin("The long night")
  revise(tab, "Tuesday", 14_000)
  slide(tab, "Border flow", 0, "3 hours")
  run_hours(tab, 2)
  revise(tab, "Monday", 13_000)
  run_hours(tab, 1)

  // In a window this wide the bulletin keeps to one line, so the new button is just where this is.
  tab.resize(1440, 1000)
  expect buttons(tab) == ["Send 400 t on Tuesday"]
  tab.double_click(css(".cuts button"))
  expect totals(tab) == [12_600, 14_400, 10_800] and buttons(tab) == ["Send 171 t on Wednesday"]
  tab.click("Send 171 t on Wednesday")
  expect totals(tab) == [12_600, 14_229, 10_971]
}
