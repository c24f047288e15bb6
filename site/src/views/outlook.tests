import test_tabs { BrowserTab, css, open_tab }
import ../page_steps { number_in, point_at_hour, run_hours, switch, text_of }
import ../rules/shift { Shift }

with test_tabs

fn points(tab: BrowserTab, selector: Str) -> List<Text> {
  (tab.attribute(css(selector), "points") else "").split(' ').map(point => "{point}")
}

test "the demand chart stacks each customer's wants" {
  tab = open_tab("/")
  expect text_of(tab, ".demand .value") == "741 t/h"
  expect points(tab, ".demand polygon.layer-border")[1] == "0,450"
  expect points(tab, ".demand polygon.layer-power")[1] == "0,600"
  expect points(tab, ".demand polygon.layer-homes")[1] == "0,741"

  // At 15:00 on Tuesday it's 5 + 3 - 17 degrees, so homes want (110 + 11 × 24) × 1.08.
  expect points(tab, ".temperature polyline")[39] == "39,-9.0"
  expect points(tab, ".demand polygon.layer-homes").has("39,1004")
}

test "a revision is drawn only on the hours that remain" {
  tab = open_tab("/")
  run_hours(tab, 9)
  border = points(tab, ".demand polygon.layer-border")
  expect border[17..21] == ["8,450", "9,450", "9,480", "10,480"]
  expect border[47..51] == ["23,480", "24,480", "24,450", "25,450"]
}

test "each pressure that's drawn ahead is the one that the line then reaches" {
  tab = open_tab("/")
  drawn = Section.all.map(section => points(tab, ".pressure-{section.name} polyline.own")[8])
  stored = points(tab, ".storage polyline.own")
  run_hours(tab, 8)
  expect drawn == tab.texts(css(".tank .pressure")).map(text => "8,{text.replace(" bar", "")}")

  // The six pressures come to 358 bar, at 60 t each.
  expect stored[0] == "0,21480.0"
}

test "the gas in hand is shown for now, and along the outlook" {
  tab = open_tab("/")

  // The sections are 17, 7, 15, 8, 8 and 3 bar above their floors, at 60 t each.
  expect text_of(tab, ".in-hand .value") == "3,480 t"
  drawn = points(tab, ".in-hand polyline.own")
  expect drawn[0] == "0,3480.0"
  point_at_hour(tab, ".in-hand .plot", 8)
  ahead = text_of(tab, ".in-hand .value")
  expect drawn[8] == "8,{number_in(ahead)}.0" and ahead != "3,480 t"
  run_hours(tab, 8)
  expect text_of(tab, ".in-hand .value") == ahead
}

test "the dashed lines become the solid ones when the plan is adopted" {
  tab = open_tab("/")
  lanes = [".storage", ".in-hand", ".pressure-valley", ".pressure-pass"]
  advised = lanes.map(lane => points(tab, "{lane} polyline.advised"))
  expect advised != lanes.map(lane => points(tab, "{lane} polyline.own"))
  expect tab.count(css(".pressure-pass .on-floor")) > 0

  tab.click("Adopt this plan")
  expect advised == lanes.map(lane => points(tab, "{lane} polyline.own"))
  expect tab.count(css("polyline.advised")) == 0 and tab.count(css(".on-floor")) == 0
  expect tab.texts(css(".outlook .outcome")) == ["all served", "all served", "all served"]
}

test "pointing at an hour shows it in the picture, until the pointer leaves" {
  tab = open_tab("/")
  point_at_hour(tab, ".storage .plot", 42)
  expect text_of(tab, "figcaption") == "Projected · Tue 18:00 · −10 °C"
  expect text_of(tab, ".tank.pass .pressure") == "52.0 bar"
  expect text_of(tab, ".pressure-pass .value") == "52.0 bar"
  tab.hover("Run")
  expect text_of(tab, "figcaption") == "Now · Mon 00:00 · 3 °C"
}

test "the recommended phases are laid over their hours" {
  tab = open_tab("/")
  expect tab.texts(css(".recommendation li b")) == ["Pack", "Draw down", "Pack"]
  expect text_of(tab, ".recommendation li:nth-child(2) span:first-of-type")
    == "Tue 05:00 to Tue 22:00"

  // Those are hours 29 to 46 of 72.
  style = tab.attribute(css(".outlook .phases span:nth-of-type(2)"), "style") else ""
  expect style.contains("left: 40.28%") and style.contains("width: 23.61%")
}

test "a phase's label is shown whole, or not at all" {
  set_time_limit(120s)
  tab = open_tab("/")
  tab.resize(each(390, 800), 900)
  tab.click(switch)
  run_hours(tab, 28)

  // The phase that's under way, which is drawing down, narrows by the hour.
  phase = ".outlook .phases .trend-draw:first-of-type"
  var shown = 0, hidden = 0
  for _ in 0..12 {
    run_hours(tab, 1)
    if tab.count(css("{phase} b")) == 0 { continue }
    (room, label) = (tab.bounding_box(css(phase)), tab.bounding_box(css("{phase} b")))
    if label.y < room.y + room.height - 2.0 {
      expect not tab.overflows_horizontally(css("{phase} b")) and label.width <= room.width
      shown += 1
    } else {
      hidden += 1
    }

    if tab.is_visible("Compressor trip") { tab.click("Start the spare unit") }
  }

  expect shown > 0 and hidden > 0
}

test "an hour is marked in red if it ends at the lowest pressure" {
  shift = Shift(:first_frost)
  projection = shift.run.project(shift.forecast, shift.schedule)
  ends = List.filled_by(72, hour => projection.line_at(hour + 1).pressure(:pass))
  tab = open_tab("/")
  for hour, bar in ends {
    expect tab.is_visible(css(".pressure-pass .on-floor[x='{hour}']")) == (bar == 52.0)
  }
}
