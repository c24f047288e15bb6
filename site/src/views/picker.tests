import test_tabs { open_tab, wait }
import ../page_steps { text_of }

with test_tabs

test "choosing a shift stops the clock, and can be canceled" {
  tab = open_tab("/")
  tab.click("Run")
  wait(2500ms)
  tab.click("Shifts")
  expect tab.is_visible("Starting one ends the shift that you’re working.")
  wait(5s)
  tab.click("Cancel")
  expect text_of(tab, ".clock") == "Monday 02:00"
}

test "a schedule that's set before the first hour isn't thrown away without warning" {
  tab = open_tab("/")
  tab.type("Ashby load", "95")
  tab.click("Shifts")
  expect tab.is_visible("Starting one ends the shift that you’re working.")
}

test "choosing a shift warns just when something that was saved would be lost" {
  set_time_limit(120s)
  tab = open_tab("/")
  fresh = tab.stored(:local, "shift")
  presses: List<Text> = each(
    [],
    ["Fast"],
    ["One hour"],
    ["Adopt this plan"],
    ["Adopt this plan", "Undo"],
    ["Cold snap", "Send the forecast"],
    ["Trip", "Trip Crag"],
  )

  for label in presses { tab.click(label) }
  tab.click("Shifts")
  expect tab.is_visible("Starting one ends the shift that you’re working.")
    == (tab.stored(:local, "shift") != fresh)
}

test "nothing carries over into a new shift" {
  tab = open_tab("/")
  tab.type("Ashby load", "10")
  tab.type("New total, in tonnes", "9000")
  tab.click("Shifts")
  tab.click("The long night")
  expect tab.value("Ashby load") == "86" and tab.is_disabled("Undo")
  expect tab.value("New total, in tonnes") == "" and text_of(tab, ".power .figure") == "170 t/h"
}
