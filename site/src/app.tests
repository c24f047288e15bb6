import test_tabs { BrowserTab, css, open_tab, wait }
import ./page_steps { begin, double_tap, log, open_phone, run_hours, switch, text_of }

with test_tabs

test "the clock runs an hour a second, pauses, and steps" {
  tab = open_tab("/")
  expect tab.texts(css(".clock")) == ["Monday 00:00"]
  tab.click("Run")
  wait(3500ms)
  tab.click("Pause")
  wait(5s)
  expect tab.texts(css(".clock")) == ["Monday 03:00"]
  tab.click("One hour")
  expect tab.texts(css(".clock")) == ["Monday 04:00"]
}

test "the clock stops by itself for news, even when it's fast" {
  tab = open_tab("/")
  tab.click("Fast")
  tab.click("Run")
  wait(4s)
  expect tab.texts(css(".clock")) == ["Monday 09:00"] and tab.is_visible("Run")
}

test "the picture shows each section's pressure, each station's load and each delivery" {
  tab = open_tab("/")
  expect tab.texts(css(".tank .pressure"))
    == ["67.0 bar", "57.0 bar", "63.0 bar", "56.0 bar", "60.0 bar", "55.0 bar"]
  expect tab.texts(css(".station .figure")) == ["86%", "55%", "44%"]

  // At midnight it's 2.9 °C, so homes take (110 + 11 × 12.1) × 0.58.
  expect tab.texts(css(".homes .figure")) == ["141 t/h"]
  expect tab.texts(css(".border .figure")) == ["450 t/h"]
  expect tab.texts(css(".power .figure")) == ["150 t/h"]
  expect tab.texts(css("figcaption")) == ["Now · Mon 00:00 · 3 °C"]

  // Plain is 15 bar up a range of 26, in a tank that's 50 high.
  expect tab.attribute(css(".tank.plain .level"), "height") == "28.8"
}

test "a reload brings the shift back, with its schedule and its trouble" {
  tab = open_tab("/")
  tab.click("Shifts")
  tab.click("Surprise me")
  tab.click("Adopt this plan")
  run_hours(tab, 3)
  tab.type("New total, in tonnes", "11000")
  tab.click("Revise the order")
  tab.type("Brook load", "77")
  figures = css(".clock, .pressure, .balance dd, .crossed, .outcome, .logbook li, .value")
  before = tab.texts(figures)
  tab.reload()
  expect tab.texts(figures) == before and tab.texts(css(".clock")) == ["Monday 03:00"]
}

test "a save that can't be read starts the first shift" {
  tab = open_tab("/")
  run_hours(tab, 2)
  saved = tab.stored(:local, "shift") else panic("the shift wasn't saved")
  expect saved.contains(`"now":2`)
  tab.store(:local, "shift", saved.replace(`"now":2`, `"now":99`))
  tab.reload()
  expect tab.texts(css(".clock")) == ["Monday 00:00"]
}

test "two tabs work their shifts apart, and the last change is the one that's kept" {
  (first, second) = (open_tab("/"), open_tab("/"))
  for _ in 0..2 {
    run_hours(first, 2)
    run_hours(second, 1)
  }

  expect first.texts(css(".clock")) == ["Monday 04:00"]
  first.reload()
  expect first.texts(css(".clock")) == ["Monday 02:00"]
}

test "the keys adopt, undo, step and look ahead" {
  tab = open_tab("/")
  tab.press("a")
  expect tab.is_visible("Your schedule follows this plan.")
  tab.press("u")
  expect tab.is_visible("Adopt this plan")
  for key in ["n", "k", "k", "k", "j"] { tab.press(key) }
  expect tab.texts(css("figcaption")) == ["Projected · Mon 03:00 · 2 °C"]
  tab.press("escape")
  expect tab.texts(css("figcaption")) == ["Now · Mon 01:00 · 2 °C"]
}

test "the keys run the clock and speed it up, and help stops it" {
  tab = open_tab("/")
  for key in ["f", "p"] { tab.press(key) }
  wait(1s)
  tab.press("?")
  wait(5s)
  expect tab.has_text(css("dialog"), "The pipe is your store.")
  expect tab.has_text(css("dialog"), "homes come first")
  expect tab.has_text(css("dialog"), "The reserve is how much gas you want kept in hand")
  expect tab.has_text(css("dialog"), "A border cut can be sent a day later.")
  expect tab.has_text(css("dialog"), "What if a station trips?")
  tab.click("Close")
  expect tab.texts(css(".clock")) == ["Monday 03:00"]
}

test "the keys are left to a field or a dialog that has the focus" {
  tab = open_tab("/")
  tab.press_in("New total, in tonnes", "n")
  tab.click("How it works")
  expect tab.has_text(css("dialog"), "The pipe is your store.")
  tab.press("n")
  tab.click("Close")
  expect tab.texts(css(".clock")) == ["Monday 00:00"]
}

test "the keyboard can reach every chart that takes a stroke, and every tooltip" {
  tab = open_tab("/")
  expect tab.count(css(".canvas")) == 5 and tab.count(css("[tabindex='0'] .canvas")) == 5
  expect tab.count(css("[data-tip]")) > 0
  expect tab.count(css("[data-tip]:not(button):not([tabindex='0'])")) == 0
}

test "the page fits a phone" {
  tab = open_tab("/")
  tab.resize(360, 740)
  expect not tab.overflows_horizontally(css("html"))
}

test "on a phone the whole pipeline is in sight, with words large enough to read" {
  tab = open_tab("/")
  tab.resize(390, 800)
  expect not tab.overflows_horizontally(css("figure"))
  for place in ["field", "power", "homes", "border"] {
    box = tab.bounding_box(css(".place.{place}"))
    expect 0.0 <= box.x and box.x + box.width <= 390.0
    expect tab.bounding_box(css(".place.{place} .figure")).height >= 9.0
  }
}

test "clicking about at random breaks nothing" {
  set_time_limit(5m)
  open_tab("/").run_random_steps(150)
}

test "a double tap orders one fix, and a tap a second later orders the next" {
  set_time_limit(120s)
  tab = open_phone()
  for label in ["Trip", "Trip Ashby", "Trip Crag"] { tab.click(label) }
  before = log(tab)
  tab.scroll_by(css(".trouble"), 0.0, -9000.0)
  double_tap(tab, "Repair the main unit")
  expect log(tab) == ["Ashby: stopped until Mon 05:00."] + before
  expect text_of(tab, ".headline") == "Crag has stopped"
  wait(1s)
  tab.tap("Start the spare unit")
  expect log(tab)[0].starts_with("Crag: stopped until Mon 01:00, then at most 65%")
}

test "a double click sends one forecast, but runs two hours" {
  tab = open_tab("/")
  tab.click("Cold snap")
  tab.double_click("Send the forecast")
  expect log(tab) == ["New forecast: 8 °C colder from Mon 06:00 to Mon 18:00."]
  tab.double_click("One hour")
  expect text_of(tab, ".clock") == "Monday 02:00"
}

test "a double click makes one move, though the same tonnes are offered again" {
  set_time_limit(5m)
  tab = begin("The long night")
  tab.resize(1920, 1080)
  tab.click("Adopt this plan")
  run_hours(tab, 40)
  tab.click("Start the spare unit")
  for _ in 0..3 {
    if tab.count(css(".cuts button")) == 0 { break }
    before = log(tab)
    wait(1s)
    tab.double_click(css(".cuts button"))
    expect log(tab)[1..] == before and log(tab)[0].contains(" moved to the next day.")
  }
}

// All that a press can change: what's saved, the clock, Undo, and which dialog is open.
fn outcome(tab: BrowserTab) -> (Text?, List<Text>, Int) {
  saved = tab.stored(:local, "shift").map(text => text.cut_text(`"now"`).1 else "")
  (saved, tab.texts(css("header, dialog h2")), tab.count(css("button:disabled")))
}

test "pressing any button twice does what pressing it once does, whatever is then under it" {
  set_time_limit(10m)
  is_touch = each(true, false)
  (once, twice) = if is_touch {
    (open_phone(browser: "once"), open_phone(browser: "twice"))
  } else {
    (open_tab("/", browser: "once"), open_tab("/", browser: "twice"))
  }

  // A dialog's button leaves a chart or a slider under the pointer, and the switch is on for those.
  for label in [
    "Fast", "Adopt this plan", switch, "How it works", "Close", "Shifts",
    "Tired machines", "Cold snap", "Send the forecast", "Trip", "Trip Crag", "Trip Brook",
    "Start the spare unit", "Repair the main unit", "Undo", "Run",
  ] {
    wait(1s)
    once.click(label)
    if is_touch { double_tap(twice, label) } else { twice.double_click(label) }
    expect (label, outcome(twice)) == (label, outcome(once))
  }
}
