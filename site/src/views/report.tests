import test_tabs { BrowserTab, css, wait }
import ../page_steps {
  begin, number_in, run_hours, saved_shift, set_reserve, slide, switch, text_of, work_hours,
}
import ../rules/outages { Fix }

with test_tabs

// One column of the report, from 0 for the measures' names.
fn column(tab: BrowserTab, at: Size) -> List<Text> {
  tab.texts(css(".report tbody td")).chunks(4).map(row => row[at])
}

// That column fills in after the report has opened.
fn as_advised(tab: BrowserTab) -> List<Text> {
  wait(100ms)
  column(tab, 2)
}

// The row "Moved to the next day", from your own column to "Left alone".
fn moved(tab: BrowserTab) -> List<Text> {
  [column(tab, 1)[6], as_advised(tab)[6], column(tab, 3)[6]]
}

fn cuts_to(customers: [Customer]) -> List<Shortfall> {
  customers.map(customer => Shortfall { customer, day: :monday, kg: 1, first: 23, last: 23 })
}

expect verdict(cuts_to([:power])) == "Only the power station went short"
expect verdict(cuts_to([:power, :border])) == "The border went short"
expect verdict(cuts_to([:border, :homes])) == "Homes went cold"

test "a shift that follows every plan serves everyone, and is reported" {
  set_time_limit(120s)
  tab = begin("Moving target")
  tab.click(switch)
  run_hours(tab, 72)
  expect text_of(tab, ".report h2") == "Everyone was served"
  expect column(tab, 0) == [
    "Homes short",
    "Border short",
    "Power station short",
    "Fuel burned",
    "Change in the line",
    "Least in hand",
    "Moved to the next day",
  ]
  expect column(tab, 1)[..4] == ["0 t", "0 t", "0 t", text_of(tab, ".fuel")]
  expect as_advised(tab) == column(tab, 1) and column(tab, 3) != column(tab, 1)
  expect column(tab, 1)[3] == "1,437 t" and column(tab, 3)[5] == "2,309 t"

  tab.click("Look over the shift")
  expect text_of(tab, ".clock") == "Wednesday 24:00"
    and text_of(tab, ".prospect") == "The total was met."
  expect tab.is_disabled("Run") and tab.is_disabled("One hour") and tab.is_disabled("Ashby load")
  tab.click("See the report")
  tab.click("Choose the next shift")
  tab.click("First frost")
  expect text_of(tab, ".clock") == "Monday 00:00" and tab.is_visible("Nothing has happened yet.")
}

test "a shift that takes all the advice matches “As advised”, even if a fix is ordered late" {
  set_time_limit(120s)
  tab = begin("First frost")
  tab.click(switch)
  run_hours(tab, 42)
  tab.click("Start the spare unit")
  run_hours(tab, 30)
  expect as_advised(tab) == column(tab, 1)
}

test "the report opens before “As advised” is known, and the page goes on answering" {
  set_time_limit(120s)
  tab = begin("Moving target")
  run_hours(tab, 72)
  expect column(tab, 2) == List.filled(7, "Working…")
  expect column(tab, 1) == column(tab, 3)
  tab.click("Look over the shift")
  tab.click("See the report")
  expect as_advised(tab)[..3] == ["0 t", "0 t", "0 t"]
}

// Works a shift to its end with the switch on, and gives the figures that “As advised” shares.
// `reserves` has each hour at which one is set, and its tonnes.
fn advised_report(
  tab: BrowserTab,
  fix: Fix,
  reloads: Bool,
  reserves: [(Int, Int)] = [],
) -> List<Text> {
  for hour in 0..72 {
    for (at, tonnes) in reserves {
      if at == hour { set_reserve(tab, tonnes) }
    }

    work_hours(tab, 1, [fix; 3])
    if reloads { tab.reload() }
  }

  expect as_advised(tab) == column(tab, 1)
  column(tab, 1)
}

test "planning in every hour lowers the cuts, and a reload in every hour changes no figure" {
  set_time_limit(10m)
  (name, fix, most) = each(
    ("Tired machines", Fix.repair, 950),
    ("Tired machines", Fix.spare, 894),
    ("The long night", Fix.spare, 5570),
  )

  tab = begin(name)
  tab.click(switch)
  figures = advised_report(tab, fix, reloads: false)
  expect 10 * number_in(figures[0]) + 3 * number_in(figures[1]) + number_in(figures[2]) <= most
  for label in ["Choose the next shift", name] { tab.click(label) }
  expect advised_report(tab, fix, reloads: true) == figures
}

test "“As advised” keeps the same reserves from the same hours, and a reload changes no figure" {
  set_time_limit(10m)
  fix = each(Fix.all)
  drops = each(false, true)
  reserves: List<(Int, Int)> = if drops { [(0, 5500), (36, 0)] } else { [(0, 5500)] }
  tab = begin("Tired machines")
  tab.click(switch)
  figures = advised_report(tab, fix, reloads: false, reserves: reserves)

  // Reloads are slow, so each fix has them with one of the two runs of reserves.
  if drops == (fix == :repair) { return }
  for label in ["Choose the next shift", "Tired machines"] { tab.click(label) }
  expect advised_report(tab, fix, reloads: true, reserves: reserves) == figures
}

test "a shift that's left alone is reported as such" {
  set_time_limit(120s)
  tab = begin("Moving target")
  run_hours(tab, 72)
  expect text_of(tab, ".report h2") == "The border went short"
  expect column(tab, 1) == column(tab, 3)
  expect number_in(column(tab, 1)[4]) == number_in(text_of(tab, ".storage .value")) - 21_480
  expect column(tab, 1)[1] == text_of(tab, ".missed") and as_advised(tab)[1] == "0 t"
  expect moved(tab) == ["0 t", "0 t", "0 t"]
}

test "gas that's moved isn't a shortfall, and the other two shifts move it too" {
  set_time_limit(120s)
  tab = begin("Moving target")
  run_hours(tab, 42)
  for label in ["Send 1,300 t on Wednesday", switch] { tab.click(label) }
  run_hours(tab, 17)

  // The hours gone ordered 4,854 t, and 13 × 600 is all that can follow.
  expect text_of(tab, ".bulletin")
    == "Wed 11:00 Border order for Wednesday: the buyer asked for 2,400 t more. 346 t of it was refused, as a meter passes 600 t/h at most. The total went from 10,600 t to 12,654 t."
  run_hours(tab, 13)
  expect text_of(tab, ".report h2") == "Everyone was served"
  expect moved(tab) == ["1,300 t", "1,300 t", "1,300 t"] and column(tab, 3)[1] == "3,297 t"
}

test "a shift that takes all the advice and makes a move matches “As advised”" {
  set_time_limit(5m)
  tab = begin("The long night")
  tab.click(switch)
  run_hours(tab, 40)
  for label in ["Repair the main unit", "Send 1,579 t on Wednesday"] { tab.click(label) }
  run_hours(tab, 32)
  expect as_advised(tab) == column(tab, 1) and moved(tab) == ["1,579 t", "1,579 t", "1,579 t"]
}

test "a shift that has already sent the gas moves only what it still can" {
  set_time_limit(120s)
  tab = begin("Moving target")
  slide(tab, "Border flow", 0, "Rest of today")
  run_hours(tab, 22)

  // Monday's total is 9,900 t, and its last two hours' orders are 350 t each. Left alone, all of it
  // has crossed by now, at 450 t/h. As advised, 9,243 t has.
  expect benchmarks.as_advised(saved_shift(tab)).run.delivered(:border, :monday) == 9_243_000
  tab.click("Send 700 t on Tuesday")
  run_hours(tab, 50)
  expect moved(tab) == ["700 t", "657 t", "0 t"]
}

test "on a phone, all three shifts' figures are in sight" {
  set_time_limit(120s)
  tab = begin("Moving target")
  tab.resize(390, 800)
  run_hours(tab, 72)
  expect as_advised(tab)[6] == "0 t"
  last = tab.bounding_box(css(".report tbody tr:last-child td:last-child"))
  dialog = tab.bounding_box(css(".report"))
  expect last.x + last.width <= dialog.x + dialog.width
}
