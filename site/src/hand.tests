import test_tabs { BrowserTab, css, open_tab, wait }
import ./page_steps { begin, double_tap, log, open_phone, run_hours, switch, text_of }

with test_tabs

test "a double tap orders one fix, and a tap a second later orders the next" {
  set_time_limit(120s)
  tab = open_phone()
  for label in ["Trip", "Trip Ashby", "Trip Crag"] { tab.click(label) }
  before = log(tab)
  tab.scroll_by(css(".trouble"), 0.0, -9000.0)
  double_tap(tab, "Repair the main unit")
  expect log(tab) == ["Ashby: stopped until Mon 05:00."] + before
  expect text_of(tab, ".headline") == "Crag has stopped"
  wait(1s)
  tab.tap("Start the spare unit")
  expect log(tab)[0].starts_with("Crag: stopped until Mon 01:00, then at most 65%")
}

test "a double click sends one forecast, but runs two hours" {
  tab = open_tab("/")
  tab.click("Cold snap")
  tab.double_click("Send the forecast")
  expect log(tab) == ["New forecast: 8 °C colder from Mon 06:00 to Mon 18:00."]
  tab.double_click("One hour")
  expect text_of(tab, ".clock") == "Monday 02:00"
}

test "a double click makes one move, though the same tonnes are offered again" {
  set_time_limit(5m)
  tab = begin("The long night")
  tab.resize(1920, 1080)
  tab.click("Adopt this plan")
  run_hours(tab, 40)
  tab.click("Start the spare unit")
  for _ in 0..3 {
    if tab.count(css(".cuts button")) == 0 { break }
    before = log(tab)
    wait(1s)
    tab.double_click(css(".cuts button"))
    expect log(tab)[1..] == before and log(tab)[0].contains(" moved to the next day.")
  }
}

// All that a press can change: what's saved, the clock, Undo, and which dialog is open.
fn outcome(tab: BrowserTab) -> (Text?, List<Text>, Int) {
  saved = tab.stored(:local, "shift").map(text => text.cut_text(`"now"`).1 else "")
  (saved, tab.texts(css("header, dialog h2")), tab.count(css("button:disabled")))
}

test "pressing any button twice does what pressing it once does, whatever is then under it" {
  set_time_limit(10m)
  is_touch = each(true, false)
  (once, twice) = if is_touch {
    (open_phone(browser: "once"), open_phone(browser: "twice"))
  } else {
    (open_tab("/", browser: "once"), open_tab("/", browser: "twice"))
  }

  // A dialog's button leaves a chart or a slider under the pointer, and the switch is on for those.
  for label in [
    "Fast", "Adopt this plan", switch, "How it works", "Close", "Shifts",
    "Tired machines", "Cold snap", "Send the forecast", "Trip", "Trip Crag", "Trip Brook",
    "Start the spare unit", "Repair the main unit", "Undo", "Run",
  ] {
    wait(1s)
    once.click(label)
    if is_touch { double_tap(twice, label) } else { twice.double_click(label) }
    expect (label, outcome(twice)) == (label, outcome(once))
  }
}
