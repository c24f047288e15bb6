import test_tabs { css, open_tab }
import ../page_steps { begin, number_in, run_hours, slide, switch, text_of }

with test_tabs

test "the first plan packs the line for the cold, and adopting it serves everyone" {
  tab = open_tab("/")
  expect text_of(tab, ".headline").starts_with("Pack the line until ")
  expect text_of(tab, ".own b").ends_with(" t short")
  expect text_of(tab, ".advised b") == "Nobody short"

  tab.click("Adopt this plan")
  expect tab.is_visible("Your schedule follows this plan.")
    and not tab.is_visible("Adopt this plan")
  run_hours(tab, 8)
  expect tab.is_visible("Your schedule follows this plan.")
}

test "a revised order calls for a new plan" {
  tab = open_tab("/")
  tab.click("Adopt this plan")
  run_hours(tab, 9)

  // The order rises by 450 t, and a plan aims 3 t over its day's total.
  expect text_of(tab, ".own b") == "447 t short"
  expect text_of(tab, ".advised b") == "Nobody short"
}

test "new plans can be adopted without asking" {
  tab = open_tab("/")
  tab.click(switch)
  expect tab.is_visible("Your schedule follows this plan.")
  run_hours(tab, 9)
  expect tab.is_visible("Your schedule follows this plan.")
}

test "a plan that comes too late says which delivery it must reduce" {
  set_time_limit(120s)
  tab = open_tab("/")
  run_hours(tab, 23)

  // Of Monday's 11,250 t, 23 hours have sent 10,350, and the meter can't pass more than 600.
  // No pressure comes into it, so the console mustn't give that as the reason.
  expect text_of(tab, ".reduced p") == "It keeps every pressure within limits, but must reduce:"
  expect tab.texts(css(".cuts li")).first()
    == "Border by 300 t Monday’s total Send 300 t on Tuesday"
}

test "a schedule that makes a smaller cut than the planner found stands as the plan" {
  set_time_limit(120s)
  tab = begin("Moving target")
  tab.click("Adopt this plan")
  run_hours(tab, 10)
  for label in ["Trip", "Trip Ashby", "Repair the main unit"] { tab.click(label) }
  expect tab.texts(css(".cuts b")) == ["Power station by 432 t"]
  tab.click("Adopt this plan")
  slide(tab, "Brook load", 100, "Rest of today")
  slide(tab, "Power supply", 100, "3 hours")
  expect tab.is_visible("Your schedule follows this plan.")
  expect tab.texts(css(".cuts b")) == ["Power station by 327 t"]
}

test "the line is packed by as much as the plan said, and until the hour that it said" {
  set_time_limit(120s)
  tab = open_tab("/")
  tab.click("Adopt this plan")
  [verb, span, change] =
    tab.texts(css(".recommendation li:first-child > *")) else panic("three parts")
  expect (verb, span) == ("Pack", "Mon 00:00 to Tue 05:00")
  run_hours(tab, 29)

  // Monday's order rose meanwhile, and the 3 t that the plan had aimed over it crossed the border.
  gained = number_in(text_of(tab, ".storage .value")) - 21_480
  expect gained + 3 == number_in(change)
}

test "the fuel that's still to go falls by what has been burned" {
  tab = open_tab("/")
  at_first = number_in(text_of(tab, ".own span"))
  run_hours(tab, 8)
  (to_go, burned) = (number_in(text_of(tab, ".own span")), number_in(text_of(tab, ".fuel")))

  // Each of the three figures is rounded by itself.
  expect burned > 100 and (at_first - to_go - burned).abs() <= 1
}
