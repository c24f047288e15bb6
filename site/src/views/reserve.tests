import test_tabs { css, open_tab }
import ../helpers { begin, run_hours, set_reserve, text_of }

with test_tabs

const field = "Reserve, in tonnes"
const switch = "Adopt new plans for me"

test "a change of the reserve is news, and is drawn from now on" {
  tab = open_tab("/")
  expect tab.texts(css(".reserve dd")) == ["3,480 t", "0 t"]
  expect tab.count(css(".reserve-level")) == 0
  run_hours(tab, 2)
  tab.click("Run")
  set_reserve(tab, 4500)
  expect tab.is_visible("Run") and tab.value(field) == ""
  expect tab.texts(css(".reserve dd")) == [text_of(tab, ".in-hand .value"), "4,500 t"]
  expect text_of(tab, ".bulletin .item") == "Reserve changed from 0 t to 4,500 t."
  expect text_of(tab, ".logbook time") == "Mon 02:00"
  expect tab.attribute(css(".reserve-level"), "d") == "M2 4500H72"
}

test "anything but whole tonnes from 0 to 8,640 is refused, with the reason" {
  tab = begin("Moving target")
  set_reserve(tab, 8640)
  for (typed, reason) in [
    ("8,641", "It can’t be over 8,640 t, which is all that a full line has in hand."),
    ("8641", "It can’t be over 8,640 t, which is all that a full line has in hand."),
    ("−1", "It can’t be under 0 t."),
    ("-1", "It can’t be under 0 t."),
    ("4500.5", "It has to be a whole number of tonnes, from 0 to 8,640."),
    ("abc", "It has to be a whole number of tonnes, from 0 to 8,640."),
    ("99999999999999999999", "It has to be a whole number of tonnes, from 0 to 8,640."),
    ("8640", "That’s already the reserve."),
  ] {
    tab.type(field, typed)
    expect text_of(tab, ".refusal") == reason and tab.is_disabled("Set the reserve")
    tab.press_in(field, "enter")
  }

  expect text_of(tab, ".kept") == "8,640 t" and tab.count(css(".logbook li")) == 1
}

test "the reserve leaves the switch alone, outlasts Undo and a reload, and ends with its shift" {
  tab = open_tab("/")
  is_on = each(false, true)
  tab.click(if is_on { switch } else { "Adopt this plan" })
  set_reserve(tab, 4500)
  expect tab.is_checked(switch) == is_on
  tab.click("Undo")
  expect text_of(tab, ".kept") == "4,500 t"
  tab.reload()
  expect text_of(tab, ".kept") == "4,500 t"
  for label in ["Shifts", "Moving target"] { tab.click(label) }
  expect text_of(tab, ".kept") == "0 t"
}

test "the recommendation keeps the reserve, or says when it doesn't and how low it goes" {
  tab = begin("Moving target")
  tab.click(switch)
  expect tab.count(css(".keeping")) == 0
  set_reserve(tab, 100)
  expect text_of(tab, ".keeping p:first-child") == "It keeps the reserve of 100 t."
  set_reserve(tab, 8640)
  drawn = (tab.attribute(css(".in-hand polyline.own"), "points") else "").split(' ').list()
  least = drawn[1..].filter_map(point => point.cut(',').1?.replace(".0", "").to_int()).min() else 0
  expect text_of(tab, ".dips li") == "Mon 00:00 to Wed 24:00 least {least.with_commas()} t"
}
