import test_tabs { BrowserTab, css, open_tab }
import ../page_steps { run_hours, set_reserve, switch, text_of }

with test_tabs

expect who_is_short([
  Shortfall { customer: :power, day: :monday, kg: 1_000_000, first: 3, last: 9 },
  Shortfall { customer: :homes, day: :tuesday, kg: 40_000, first: 30, last: 30 },
  Shortfall { customer: :power, day: :tuesday, kg: 200_000, first: 24, last: 30 },
]) == "Homes 40 t, Power 1,200 t"

fn at_first_trip() -> BrowserTab {
  tab = open_tab("/")
  tab.click(switch)
  run_hours(tab, 39)
  tab
}

test "a trip stops its station until a fix is chosen, and the repair takes five hours" {
  set_time_limit(120s)
  tab = at_first_trip()
  expect tab.texts(css(".bulletin .item")) == ["Crag compressor has tripped."]
  run_hours(tab, 1)
  expect text_of(tab, ".station.crag .figure") == "Stopped"
  expect text_of(tab, ".repair .promise") == "Crag is stopped until Tue 21:00."

  tab.click("Repair the main unit")
  expect not tab.is_visible("Repair the main unit")
  run_hours(tab, 4)
  expect text_of(tab, ".station.crag .figure") == "Stopped"
  run_hours(tab, 1)
  expect text_of(tab, ".station.crag .figure").ends_with("%")
  expect tab.texts(css(".bulletin .item")).has("Crag is back to full strength.")
}

test "the spare unit runs after an hour, and its limit is charted" {
  set_time_limit(120s)
  tab = at_first_trip()
  expect text_of(tab, ".spare .promise")
    == "Crag is stopped until Tue 16:00, then at most 65% until Wed 06:00."
  tab.click("Start the spare unit")
  limit = tab.attribute(css(".control-crag .unavailable"), "points") else ""
  expect limit.contains(" 39,100 39,0 40,0 40,65 ") and limit.contains(" 54,65 54,100 ")
  run_hours(tab, 1)
  expect text_of(tab, ".station.crag .figure").ends_with("%, spare")
}

test "what a fix promises is what the plan then offers" {
  set_time_limit(120s)
  tab = open_tab("/")
  run_hours(tab, 39)
  fix = each(Fix.all)
  promised = text_of(tab, ".{fix.name} .result")
  tab.click(fix.label)
  expect promised == "{text_of(tab, ".advised b")} · {text_of(tab, ".advised span")}"
}

test "a fix's figures are for a plan that one slider can't plainly better" {
  set_time_limit(120s)
  tab = open_tab("/")
  run_hours(tab, 39)

  // The search alone cuts the border by 1,964 t, and three hours with no power plainly better that.
  expect text_of(tab, ".repair .who") == "Border 1,710 t, Power 450 t"
}

test "the schedule can still be changed while a trip is unanswered, but no plan adopted" {
  tab = open_tab("/")
  tab.click("Trip")
  tab.click("Trip Brook")
  tab.press("a")
  expect tab.value("Ashby load") == "86" and tab.count(css("polyline.advised")) == 0
  for load in ["90", "95", "100"] { tab.type("Ashby load", load) }
  expect text_of(tab, ".station.ashby .figure") == "100%"
}

test "a fix's figures don't assume that another stopped station is never mended" {
  set_time_limit(120s)
  tab = open_tab("/")
  for label in ["Trip", "Trip Crag", "Trip Ashby"] { tab.click(label) }
  expect text_of(tab, ".assumed") == "The figures assume that Crag gets its spare unit."
  fix = each(Fix.all)
  promised = text_of(tab, ".{fix.name} .result")
  tab.click(fix.label)
  expect tab.count(css(".assumed")) == 0
  tab.click("Start the spare unit")
  expect promised == "{text_of(tab, ".advised b")} · {text_of(tab, ".advised span")}"
}

test "a trip that's unanswered is still asked about after a reload" {
  set_time_limit(120s)
  tab = open_tab("/")
  for label in ["Trip", "Trip Ashby"] { tab.click(label) }
  figures = tab.texts(css(".trip .result"))
  tab.reload()
  expect figures.size == 2 and tab.texts(css(".trip .result")) == figures
  tab.click("Start the spare unit")
  expect figures[1] == "{text_of(tab, ".advised b")} · {text_of(tab, ".advised span")}"
}

test "a repair brings a station to full strength, even after its spare unit has tripped" {
  set_time_limit(120s)
  tab = open_tab("/")
  for label in ["Trip", "Trip Crag", "Start the spare unit"] { tab.click(label) }
  run_hours(tab, 2)
  tab.click("Trip Crag")
  expect text_of(tab, ".repair .promise") == "Crag is stopped until Mon 07:00."
  expect text_of(tab, ".spare .promise")
    == "Crag is stopped until Mon 03:00, then at most 65% until Mon 17:00."
  tab.click("Repair the main unit")
  run_hours(tab, 5)
  expect tab.texts(css(".bulletin .item")).has("Crag is back to full strength.")
  tab.type("Crag load", "100")
  expect text_of(tab, ".station.crag .figure") == "100%"
}

test "a fix's figures count the reserve, even one that's set while the trip is unanswered" {
  set_time_limit(120s)
  tab = open_tab("/")
  for label in ["Trip", "Trip Crag"] { tab.click(label) }
  unreserved = text_of(tab, ".spare .result")
  set_reserve(tab, 4500)
  promised = text_of(tab, ".spare .result")
  tab.click("Start the spare unit")
  expect promised != unreserved
  expect promised == "{text_of(tab, ".advised b")} · {text_of(tab, ".advised span")}"
}
