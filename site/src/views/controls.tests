import test_tabs { BoundingBox, BrowserTab, css, open_tab, wait }
import ../page_steps { open_phone, point_at_hour, run_hours, saved_shift, switch, text_of }

with test_tabs

// A control's setting in each hour, as its chart draws it.
fn drawn(tab: BrowserTab, control: Control) -> List<Int> {
  text = tab.attribute(css(".control-{control.name} polyline.own"), "points") else ""
  values = text.split(' ').filter_map(point => (try point.cut(',').1).to_int())
  values.chunks(2).map(pair => pair[0])
}

expect between(Point { hour: 5, value: 90 }, Point { hour: 2, value: 0 })
    .map(it => (it.hour, it.value))
  == [(5, 90), (4, 60), (3, 30), (2, 0)]

test "a slider holds from now, for as long as was chosen" {
  tab = open_tab("/")
  run_hours(tab, 2)
  tab.type("Border flow", "400")
  expect drawn(tab, :border) == List.filled(2, 450) + List.filled(22, 400) + List.filled(48, 450)
  expect text_of(tab, ".border .figure") == "400 t/h"
  expect tab.texts(css(".controls .outcome")).first() == "1,100 t short"

  tab.click("3 hours")
  tab.type("Brook load", "70")
  expect drawn(tab, :brook)[..6] == [55, 55, 70, 70, 70, 55]
  tab.click("Rest of the shift")
  tab.type("Power supply", "50")
  expect drawn(tab, :power) == [100, 100] + List.filled(70, 50)
  expect text_of(tab, ".power .figure") == "75 t/h, short"
}

test "each change is undone in turn, and adopting a plan is one" {
  tab = open_tab("/")
  expect tab.is_disabled("Undo")
  tab.type("Crag load", "10")
  tab.press_in("Crag load", "tab")
  tab.click("Adopt this plan")
  tab.click("Undo")
  expect drawn(tab, :crag)[0] == 10
  tab.click("Undo")
  expect drawn(tab, :crag) == List.filled(72, 44) and tab.is_disabled("Undo")
}

test "undoing leaves the hours that have run" {
  tab = open_tab("/")
  tab.type("Crag load", "50")
  run_hours(tab, 2)
  tab.click("Undo")
  expect drawn(tab, :crag)[..4] == [50, 50, 44, 44]
}

test "a change by hand stops plans from being adopted unasked" {
  tab = open_tab("/")
  tab.click(switch)
  tab.type("Ashby load", "20")
  run_hours(tab, 1)
  expect not tab.is_checked(switch) and tab.value("Ashby load") == "20"
}

test "a stroke draws every hour that it crosses, apart from those that have gone" {
  tab = open_tab("/")
  tab.resize(1440, 1400)
  run_hours(tab, 3)
  point_at_hour(tab, ".control-ashby .plot", 1)
  tab.pointer_down()
  point_at_hour(tab, ".control-ashby .plot", 6)
  tab.pointer_up()
  point_at_hour(tab, ".control-ashby .plot", 9)
  expect drawn(tab, :ashby)[..10] == [86, 86, 86, 50, 50, 50, 50, 86, 86, 86]

  tab.click("Undo")
  expect drawn(tab, :ashby) == List.filled(72, 86) and tab.is_disabled("Undo")
}

test "a finger's stroke that's interrupted leaves no mark" {
  tab = test_tabs.open_blank_tab()
  tab.add_touch_screen()
  tab.resize(1440, 1400)
  tab.visit("/")
  tab.finger_down(css(".control-ashby .plot"), 200.0, 50.0)
  tab.finger_move(css(".control-ashby .plot"), 240.0, 50.0)
  expect drawn(tab, :ashby) != List.filled(72, 86)
  tab.cancel_touch()
  expect drawn(tab, :ashby) == List.filled(72, 86) and tab.is_disabled("Undo")
}

// Scrolls a target to the middle of a phone's screen, clear of the bars that hang over its top.
fn bring_to_hand(tab: BrowserTab, target: Str) -> BoundingBox {
  tab.scroll_by(css(".title"), 0.0, tab.bounding_box(target).y - 450.0)
  tab.bounding_box(target)
}

// Moves a finger by so many pixels, from a quarter of the way along a target.
fn swipe(tab: BrowserTab, target: Str, right: F64, down: F64) {
  box = bring_to_hand(tab, target)
  tab.finger_down(target, box.width / 4.0, box.height / 2.0)
  tab.finger_move(target, box.width / 4.0 + right, box.height / 2.0 + down)
  tab.finger_up()
}

fn pinch(tab: BrowserTab, target: Str) {
  box = bring_to_hand(tab, target)
  (x, y) = (box.width / 2.0, box.height / 2.0)
  tab.finger_down(target, x - 25.0, y)
  tab.finger_down(target, x + 25.0, y, finger: 2)
  tab.finger_move(target, x - 70.0, y)
  tab.finger_move(target, x + 70.0, y, finger: 2)
  tab.finger_up()
  tab.finger_up(finger: 2)
}

test "on a phone, a swipe up a slider scrolls and a pinch draws nothing, but a drag still slides" {
  set_time_limit(120s)
  tab = open_phone()
  tab.tap(switch)
  before = saved_shift(tab).schedule
  for control in Control.all {
    top = bring_to_hand(tab, control.label).y
    swipe(tab, control.label, 0.0, -150.0)
    expect tab.bounding_box(control.label).y < top - 50.0
  }

  pinch(tab, css(".control-border .plot"))
  for _ in 0..2 {
    expect tab.is_checked(switch) and saved_shift(tab).schedule == before
    tab.reload()
  }

  swipe(tab, "Border flow", tab.bounding_box("Border flow").width / 4.0, 0.0)
  expect drawn(tab, :border)[0] == 300 and not tab.is_checked(switch)
  expect tab.value("Border flow") == "{drawn(tab, :border)[0]}"
}

// Everything that a finger can set, in the shift or in a form.
fn settings(tab: BrowserTab) -> (Text?, Bool, List<Text>) {
  (tab.stored(:local, "shift"), tab.is_disabled("Undo"), tab.texts(css(".trouble .effect")))
}

test "no scroll or pinch changes anything even for a moment, on any slider or chart" {
  set_time_limit(10m)
  tab = open_phone()
  for label in [switch, "Cold snap"] { tab.click(label) }
  var targets: List<Text> = ["Degrees colder", "Hours of notice"]
  for control in Control.all {
    targets += [control.label, css(".control-{control.name} .plot")]
  }

  expect tab.count(css("[type=range], .canvas")) == targets.size
  before = settings(tab)
  for target in targets {
    always(
      () => settings(tab) == before,
      () => {
        for (right, down) in [(0.0, -120.0), (60.0, 90.0)] { swipe(tab, target, right, down) }
        pinch(tab, target)
      },
    )
  }
}

test "a scroll or a pinch leaves no mark, however it begins, even on an hour that runs meanwhile" {
  set_time_limit(5m)
  target = each("Border flow", css(".control-border .plot"))
  tab = open_phone()
  tab.click(switch)
  planned = saved_shift(tab).schedule

  // The finger rests on the hour that's about to run, and then drifts sideways before it goes up.
  tab.click("Run")
  _ = bring_to_hand(tab, target)
  tab.finger_down(target, 3.0, 12.0)
  wait(1500ms)
  tab.finger_move(target, 12.0, 12.0)
  tab.finger_move(target, 12.0, -100.0)
  tab.finger_up()
  tab.click("Pause")

  // A second finger comes down somewhere else, either at once or when the first has begun to slide.
  for slide in [0.0, 40.0] {
    _ = bring_to_hand(tab, target)
    tab.finger_down(target, 100.0, 10.0)
    if slide > 0.0 { tab.finger_move(target, 100.0 + slide, 10.0) }
    tab.finger_down(css(".control-power .name"), 5.0, 5.0, finger: 2)
    tab.finger_move(target, 200.0, 10.0)
    tab.finger_up(finger: 2)
    tab.finger_up()
  }

  expect saved_shift(tab).now() == 1 and saved_shift(tab).schedule == planned
  expect tab.is_checked(switch) and tab.value("Border flow") == "{planned.hours[1].border}"
}

test "a tap sets a slider or an hour, and a tap on a slider's label sets nothing" {
  set_time_limit(120s)
  tab = open_phone()
  for label in [switch, "Cold snap"] { tab.click(label) }
  planned = drawn(tab, :ashby)
  tab.tap("Border flow")
  expect 298 <= drawn(tab, :border)[0] <= 302 and not tab.is_checked(switch)
  tab.tap(css(".control-ashby .plot"))
  expect drawn(tab, :ashby).count(load => 48 <= load <= 52) == 1
  tab.click("Undo")
  expect drawn(tab, :ashby) == planned

  label = css(".trouble label:first-child")
  _ = bring_to_hand(tab, label)
  tab.finger_down(label, 10.0, 4.0)
  tab.finger_up()
  expect tab.value("Degrees colder") == "8"
  tab.tap("Degrees colder")
  expect tab.value("Degrees colder") == "11"
}

test "a double click that closes a dialog doesn't set the chart or the slider that was under it" {
  set_time_limit(120s)
  tab = open_tab("/")
  tab.click(switch)
  planned = saved_shift(tab).schedule
  target = each("Border flow", css(".control-border .plot"))

  // The dialog's backdrop closes it, so the first click can fall right over the target.
  box = bring_to_hand(tab, target)
  tab.click("Shifts")
  frame = tab.bounding_box(css("dialog"))
  x = if target == "Border flow" { box.x + 20.0 } else { box.x + 10.0 }
  tab.point_at(css("dialog"), x - frame.x, box.y + 10.0 - frame.y)
  tab.double_click(css("dialog"))
  expect tab.count(css("dialog")) == 0
  expect tab.is_checked(switch) and saved_shift(tab).schedule == planned
}

test "adopting the plan sets each control to its dashed line" {
  tab = open_tab("/")
  lines = Control.all.map(control => ".control-{control.name} polyline")
  advised = lines.map(line => tab.attribute(css("{line}.advised"), "points"))
  tab.click("Adopt this plan")
  expect advised == lines.map(line => tab.attribute(css("{line}.own"), "points"))
}

test "a slide that's interrupted can still be undone" {
  tab = test_tabs.open_blank_tab()
  tab.add_touch_screen()
  tab.resize(1440, 1400)
  tab.visit("/")
  tab.finger_down("Crag load", 72.0, 11.0)
  for x in [100.0, 130.0] { tab.finger_move("Crag load", x, 11.0) }
  expect drawn(tab, :crag)[0] > 44
  tab.cancel_touch()
  tab.click("Undo")
  expect drawn(tab, :crag)[0] == 44
}

test "the keyboard can set an hour that's still to come, and no other" {
  tab = open_tab("/")
  for key in ["right", "right", "up"] { tab.press_in(css(".control-ashby"), key) }
  expect drawn(tab, :ashby)[..4] == [86, 86, 87, 86]
  expect text_of(tab, ".control-ashby .value") == "87%"
  tab.click("Undo")
  expect drawn(tab, :ashby) == List.filled(72, 86)
}

test "the keyboard can draw a level over a stretch of hours on any chart, as a pointer can" {
  set_time_limit(120s)
  control = each(Control.all)
  (now, start, hours, change) = each((0, 0, 1, -1), (0, 23, 3, -23), (2, 2, 4, 12), (1, 70, 2, -40))
  tab = open_tab("/")
  run_hours(tab, now)
  lane = css(".control-{control.name}")
  var expected = drawn(tab, control)

  // The pen can't go back into the hours that have gone, or past the last.
  tab.press_in(lane, "shift+left")
  for _ in now..start { tab.press_in(lane, "right") }
  (leap, step) = if change > 0 { ("pageup", "up") } else { ("pagedown", "down") }
  for _ in 0..change.abs() / 10 { tab.press_in(lane, leap) }
  for _ in 0..change.abs() % 10 { tab.press_in(lane, step) }
  for _ in 1..hours { tab.press_in(lane, "shift+right") }
  if start + hours == 72 { tab.press_in(lane, "shift+right") }
  level = min(expected[start] + change, control.top)
  for hour in start..start + hours { expected[hour] = level }
  expect drawn(tab, control) == expected
}
