import test_tabs { BrowserTab, css, open_tab, wait }
import ./page_steps { switch, text_of }

with test_tabs

// Presses Run, and gives the time at which the clock stops by itself.
fn run_to_news(tab: BrowserTab) -> Text {
  tab.click("Run")
  wait(30s)
  text_of(tab, ".bulletin time")
}

test "the first shift goes just as README.md tells it" {
  set_time_limit(120s)
  tab = open_tab("/")
  expect text_of(tab, ".headline") == "Pack the line until Tue 05:00"
  expect tab.texts(css(".outcomes b")) == ["3,647 t short", "Nobody short"]
  tab.click(switch)
  expect run_to_news(tab) == "Mon 09:00" and text_of(tab, ".bulletin .item").ends_with("11,250 t.")
  for stop in ["Mon 19:00", "Tue 00:00", "Tue 15:00"] { expect run_to_news(tab) == stop }
  expect text_of(tab, ".headline") == "Crag has stopped"
  tab.click("Repair the main unit")
  for stop in ["Tue 20:00", "Wed 00:00", "Wed 10:00", "Wed 24:00"] {
    expect run_to_news(tab) == stop
  }

  expect text_of(tab, ".report h2") == "Everyone was served"
  cells = tab.texts(css(".report tbody td"))
  expect cells[4..8] == ["Border short", "0 t", "0 t", "5,476 t"]
  expect cells[12..16] == ["Fuel burned", "1,650 t", "1,650 t", "1,106 t"]
}

test "the clock runs an hour a second, pauses, and steps" {
  tab = open_tab("/")
  expect tab.texts(css(".clock")) == ["Monday 00:00"]
  tab.click("Run")
  wait(3500ms)
  tab.click("Pause")
  wait(5s)
  expect tab.texts(css(".clock")) == ["Monday 03:00"]
  tab.click("One hour")
  expect tab.texts(css(".clock")) == ["Monday 04:00"]
}

test "the clock stops by itself for news, even when it's fast" {
  tab = open_tab("/")
  tab.click("Fast")
  tab.click("Run")
  wait(4s)
  expect tab.texts(css(".clock")) == ["Monday 09:00"] and tab.is_visible("Run")
}

test "the picture shows each section's pressure, each station's load and each delivery" {
  tab = open_tab("/")
  expect tab.texts(css(".tank .pressure"))
    == ["67.0 bar", "57.0 bar", "63.0 bar", "56.0 bar", "60.0 bar", "55.0 bar"]
  expect tab.texts(css(".station .figure")) == ["86%", "55%", "44%"]

  // At midnight it's 2.9 °C, so homes take (110 + 11 × 12.1) × 0.58.
  expect tab.texts(css(".homes .figure")) == ["141 t/h"]
  expect tab.texts(css(".border .figure")) == ["450 t/h"]
  expect tab.texts(css(".power .figure")) == ["150 t/h"]
  expect tab.texts(css("figcaption")) == ["Now · Mon 00:00 · 3 °C"]

  // Plain is 15 bar up a range of 26, in a tank that's 50 high.
  expect tab.attribute(css(".tank.plain .level"), "height") == "28.8"
}

test "the keys adopt, undo, step and look ahead" {
  tab = open_tab("/")
  tab.press("a")
  expect tab.is_visible("Your schedule follows this plan.")
  tab.press("u")
  expect tab.is_visible("Adopt this plan")
  for key in ["n", "k", "k", "k", "j"] { tab.press(key) }
  expect tab.texts(css("figcaption")) == ["Projected · Mon 03:00 · 2 °C"]
  tab.press("escape")
  expect tab.texts(css("figcaption")) == ["Now · Mon 01:00 · 2 °C"]
}

test "the keys run the clock and speed it up, and help stops it" {
  tab = open_tab("/")
  for key in ["f", "p"] { tab.press(key) }
  wait(1s)
  tab.press("?")
  wait(5s)
  expect tab.has_text(css("dialog"), "The pipe is your store.")
  expect tab.has_text(css("dialog"), "homes come first")
  expect tab.has_text(css("dialog"), "The reserve is how much gas you want kept in hand")
  expect tab.has_text(css("dialog"), "A border cut can be sent a day later.")
  expect tab.has_text(css("dialog"), "What if a station trips?")
  tab.click("Close")
  expect tab.texts(css(".clock")) == ["Monday 03:00"]
}

test "the keys are left to a field or a dialog that has the focus" {
  tab = open_tab("/")
  tab.press_in("New total, in tonnes", "n")
  tab.click("How it works")
  expect tab.has_text(css("dialog"), "The pipe is your store.")
  tab.press("n")
  tab.click("Close")
  expect tab.texts(css(".clock")) == ["Monday 00:00"]
}

test "the keyboard can reach every chart that takes a stroke, and every tooltip" {
  tab = open_tab("/")
  expect tab.count(css(".canvas")) == 5 and tab.count(css("[tabindex='0'] .canvas")) == 5
  expect tab.count(css("[data-tip]")) > 0
  expect tab.count(css("[data-tip]:not(button):not([tabindex='0'])")) == 0
}

test "the page fits a phone" {
  tab = open_tab("/")
  tab.resize(360, 740)
  expect not tab.overflows_horizontally(css("html"))
}

test "on a phone the whole pipeline is in sight, with words large enough to read" {
  tab = open_tab("/")
  tab.resize(390, 800)
  expect not tab.overflows_horizontally(css("figure"))
  for place in ["field", "power", "homes", "border"] {
    box = tab.bounding_box(css(".place.{place}"))
    expect 0.0 <= box.x and box.x + box.width <= 390.0
    expect tab.bounding_box(css(".place.{place} .figure")).height >= 9.0
  }
}

test "clicking about at random breaks nothing" {
  set_time_limit(5m)
  open_tab("/").run_random_steps(150)
}
