import test_tabs { css, open_tab }
import ../page_steps { run_hours, send_cold_snap, slide, text_of }

with test_tabs

const total = "New total, in tonnes"

test "a revised order says how it will be spread, and then is" {
  tab = open_tab("/")
  run_hours(tab, 4)
  expect tab.is_disabled("Revise the order")
  tab.type(total, "11800")
  expect text_of(tab, ".effect")
    == "1,800 t stays with the hours gone. 10,000 t is spread over the 20 hours left."
  tab.click("Revise the order")
  expect text_of(tab, ".crossed") == "1,800 t of 11,800 t"
  expect (tab.attribute(css("polygon.layer-border"), "points") else "").contains(" 4,450 4,500 ")
  expect tab.value(total) == "" and tab.is_disabled("Revise the order")
}

test "an order that can't be kept is refused, with the reason" {
  tab = open_tab("/")
  run_hours(tab, 4)
  for (typed, reason) in [
    ("1799", "It can’t be under 1,800 t, as the hours gone can’t be changed."),
    ("-5", "It can’t be under 1,800 t, as the hours gone can’t be changed."),
    ("13801", "It can’t be over 13,800 t, as a meter passes 600 t/h at most."),
    ("10800", "That’s already the total."),
  ] {
    tab.type(total, typed)
    expect text_of(tab, ".effect") == reason and tab.is_disabled("Revise the order")
    tab.press_in(total, "enter")
  }

  expect tab.is_visible("Nothing has happened yet.")
}

test "a total that isn't a whole number is refused, and the form says so" {
  tab = open_tab("/")
  for typed in ["11000.5", "1e4", "abc", ""] {
    tab.type(total, typed)
    expect text_of(tab, ".effect") == "The total must be a whole number of tonnes."
    expect tab.is_disabled("Revise the order")
  }

  tab.type(total, "11,000")
  tab.click("Revise the order")
  expect text_of(tab, ".crossed") == "0 t of 11,000 t"
}

test "a total may have a plus sign, but not a comma in the wrong place" {
  tab = open_tab("/")
  tab.type(total, "110,00")
  expect text_of(tab, ".effect") == "The total must be a whole number of tonnes."
  expect tab.is_disabled("Revise the order")
  tab.type(total, "+11002")
  tab.click("Revise the order")
  expect text_of(tab, ".crossed") == "0 t of 11,002 t"
}

table Key | text: Str {
  zero    | "0"
  one     | "1"
  nine    | "9"
  noughts | "000"
  comma   | ","
  point   | "."
  minus   | "-"
  space   | " "
  letter  | "e"
}

test "whatever is typed, the form either takes it or says why not" (keys: List<Key>) {
  set_time_limit(5m)
  tab = open_tab("/")
  tab.type(total, keys.map(key => key.text).join(""))
  said = text_of(tab, ".effect")
  is_reason = ["can’t be", "must be", "already"].any(phrase => said.contains(phrase))
  expect tab.is_disabled("Revise the order") == is_reason
  expect said.contains("is spread over") != is_reason
}

test "the form holds a total to the gas that has really crossed, which then shuts the valve" {
  tab = open_tab("/")
  tab.type("Border flow", "500")
  run_hours(tab, 2)
  tab.type(total, "999")
  expect text_of(tab, ".effect").starts_with("It can’t be under 1,000 t")
  tab.type(total, "1000")
  tab.click("Revise the order")
  run_hours(tab, 1)
  expect text_of(tab, ".crossed") == "1,000 t of 1,000 t"
}

test "gas that was sent early doesn't raise the most that a day's total can be" {
  tab = open_tab("/")
  slide(tab, "Border flow", 600, "Rest of today")
  run_hours(tab, 8)
  expect text_of(tab, ".crossed") == "4,523 t of 10,800 t"

  // 8 × 450 + 16 × 600
  tab.type(total, "13201")
  expect text_of(tab, ".effect") == "It can’t be over 13,200 t, as a meter passes 600 t/h at most."
  expect tab.is_disabled("Revise the order")
  tab.type(total, "13200")
  tab.click("Revise the order")
  expect text_of(tab, ".crossed") == "4,523 t of 13,200 t"
}

test "a day's order can be canceled before any of it has crossed" {
  tab = open_tab("/")
  tab.type(total, "0")
  tab.click("Revise the order")
  run_hours(tab, 1)
  expect text_of(tab, ".crossed") == "0 t of 0 t"
  expect (tab.attribute(css(".done"), "style") else "").contains("100")
}

test "a total that's left in the form is checked again as the hours pass" {
  tab = open_tab("/")
  tab.type(total, "500")
  run_hours(tab, 1)
  expect not tab.is_disabled("Revise the order")
  run_hours(tab, 1)
  expect tab.is_disabled("Revise the order")
}

test "the form moves on at midnight, and can revise a later day for the power station" {
  set_time_limit(120s)
  tab = open_tab("/")
  run_hours(tab, 24)
  expect tab.value("Day") == "tuesday"
  tab.type("Buyer", "Power station")
  tab.type("Day", "Wednesday")
  tab.type(total, "0")
  tab.click("Revise the order")
  expect tab.texts(css(".bulletin .item")).last()
    == "Power station order for Wednesday revised from 3,600 t to 0 t."
}

test "a cold snap with no notice raises demand at once" {
  tab = open_tab("/")
  tab.click("Cold snap")
  tab.type("Degrees colder", "20")
  tab.type("Hours of notice", "0")
  tab.click("Send the forecast")
  expect text_of(tab, ".bulletin .item")
    == "New forecast: 20 °C colder from Mon 00:00 to Mon 12:00."

  // A quarter of it comes in the first hour: (110 + 11 × 17.1) × 0.58.
  expect text_of(tab, ".homes .figure") == "173 t/h"
}

test "the weather stops at −30 °C, however many cold snaps come" {
  set_time_limit(120s)
  tab = open_tab("/")
  for _ in 0..2 { send_cold_snap(tab, 20) }
  run_hours(tab, 4)
  expect text_of(tab, "figcaption") == "Now · Mon 04:00 · −30 °C"
  expect text_of(tab, ".demand .value") == "951 t/h" and text_of(tab, ".homes .figure") == "351 t/h"
}

test "two trips at once are answered in turn, and a stopped station can't trip again" {
  tab = open_tab("/")
  tab.click("Run")
  tab.click("Trip")
  tab.click("Trip Crag")
  tab.click("Trip Ashby")
  expect tab.is_disabled("Trip Ashby")
    and not tab.is_disabled("Trip Brook")
    and tab.is_visible("Run")
  expect text_of(tab, ".headline") == "Ashby has stopped"
  tab.click("Start the spare unit")
  expect text_of(tab, ".headline") == "Crag has stopped"
  tab.click("Repair the main unit")
  expect tab.is_visible("Adopt this plan")
}
