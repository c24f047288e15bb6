import test_tabs { BrowserTab, css, open_tab, wait }
import ../page_steps { begin, run_hours, set_reserve, switch, text_of, worked }

with test_tabs

fn ask(tab: BrowserTab, station: Str, at: Str) {
  tab.type("Station", station)
  tab.type("Stops at", at)
}

fn lasting(tab: BrowserTab) -> Text { text_of(tab, ".lasting b") }

// The figures fill in afterwards.
fn figures(tab: BrowserTab) -> List<Text> {
  wait(200ms)
  tab.texts(css(".what-if .result, .what-if .who"))
}

fn real_figures(tab: BrowserTab) -> List<Text> { tab.texts(css(".trip .result, .trip .who")) }

test "the answer says how long the line lasts, or that there's nothing to trip" {
  set_time_limit(120s)
  tab = open_tab("/")
  for (station, said) in [
    ("Ashby", "lasts 5 hours (homes and the border)."),
    ("Brook", "lasts 6 hours (the border)."),
    ("Crag", "lasts 1 hour (the border)."),
  ] {
    ask(tab, station, "Mon 00:00")
    expect lasting(tab) == said
  }

  for label in ["Trip", "Trip Crag"] { tab.click(label) }
  ask(tab, "Ashby", "Mon 04:00")
  expect figures(tab) == []
  expect text_of(tab, ".answer") == "There’s no answer until you’ve chosen a fix for Crag."
  tab.click("Repair the main unit")
  ask(tab, "Crag", "Mon 04:00")
  expect figures(tab) == [] and text_of(tab, ".answer") == "Crag is already stopped at Mon 04:00."
  ask(tab, "Crag", "Mon 05:00")
  expect figures(tab) != [] and tab.count(css(".what-if .result")) == 2
}

test "the answer follows the clock, and an hour that has gone moves up to the present" {
  set_time_limit(120s)
  tab = begin("Moving target")
  run_hours(tab, 14)
  ask(tab, "Brook", "Mon 20:00")
  expect lasting(tab) == "lasts 3 hours (the border)."
  run_hours(tab, 1)
  expect lasting(tab) == "lasts 11 hours (the border)."
  run_hours(tab, 7)
  expect tab.value("Stops at") == "22"
  expect tab.texts(css(".what-if option"))[4..6] == ["Mon 22:00", "Mon 23:00"]
  expect text_of(tab, ".if-repair p:first-of-type") == "Brook would be stopped until Tue 03:00."
}

test "asking changes nothing, and the real trip then shows the same figures" {
  set_time_limit(120s)
  tab = begin("Tired machines")
  tab.click(switch)
  run_hours(tab, 7)
  tab.click("Start the spare unit")
  run_hours(tab, 17)
  rest = css(".logbook, .recommendation, .controls, .outlook, .bulletin")
  before = (tab.stored(:local, "shift"), tab.texts(rest))
  ask(tab, "Ashby", "Tue 05:00")
  promised = figures(tab)
  expect lasting(tab) == "lasts 3 hours (homes)."
  expect promised == [
    "972 t short · 986 t of fuel to go",
    "Power 972 t",
    "894 t short · 858 t of fuel to go",
    "Power 894 t",
  ]

  expect (tab.stored(:local, "shift"), tab.texts(rest)) == before
  run_hours(tab, 5)
  expect real_figures(tab) == promised
}

test "the figures are the real trip's after a move and a new reserve too" {
  set_time_limit(5m)
  tab = worked(:long_night, 35, [], is_advised: true)
  tab.click("Send 5 t on Wednesday")
  set_reserve(tab, 4000)
  ask(tab, "Brook", "Tue 11:00")
  promised = figures(tab)
  expect lasting(tab) == "lasts 2 hours (the border)."
  expect tab.texts(css(".what-if .result"))
    == ["2,148 t short · 1,062 t of fuel to go", "1,899 t short · 1,020 t of fuel to go"]
  for label in ["Trip", "Trip Brook"] { tab.click(label) }
  expect real_figures(tab) == promised
}

test "the figures follow the schedule and the reserve, and old ones never stand" {
  set_time_limit(120s)
  tab = open_tab("/")
  ask(tab, "Ashby", "Mon 03:00")
  var earlier = figures(tab)
  for change in ["reserve", "schedule"] {
    if change == "reserve" { set_reserve(tab, 5000) } else { tab.type("Ashby load", "100") }
    expect tab.count(css(".what-if .result")) == 0 and tab.count(css(".working")) == 2
    expect figures(tab) != earlier
    earlier = figures(tab)
  }

  // The hours before the trip go as they were supposed to, so the figures still hold.
  tab.press_in("Ashby load", "tab")
  run_hours(tab, 3)
  expect tab.count(css(".working")) == 0
  for label in ["Trip", "Trip Ashby"] { tab.click(label) }
  expect real_figures(tab) == earlier
}

test "a question lasts until the shift ends, and isn't carried into the next" {
  set_time_limit(120s)
  tab = begin("Moving target")
  ask(tab, "Ashby", "Wed 23:00")
  run_hours(tab, 71)
  expect figures(tab) != []
  run_hours(tab, 1)
  expect tab.count(css(".what-if")) == 0
  for label in ["Choose the next shift", "First frost"] { tab.click(label) }
  expect tab.value("Station") == "" and tab.value("Stops at") == "0"
}
