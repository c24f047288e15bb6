// Steps and readings that the page's tests share.
import json
import test_tabs { BrowserTab, css, open_blank_tab, open_tab, wait }
import ./rules/outages { Fix }
import ./rules/replay
import ./rules/scenarios { Scenario }
import ./rules/shift { Shift }

pub const switch = "Adopt new plans for me"

pub fn begin(name: Str) -> BrowserTab {
  tab = open_tab("/")
  tab.click("Shifts")
  tab.click(name)
  tab
}

pub fn open_phone(browser: Str = "phone") -> BrowserTab {
  tab = open_blank_tab(browser: browser)
  tab.add_touch_screen()
  tab.resize(390, 844)
  tab.visit("/")
  tab
}

// The second tap falls on whatever is then in the same place. That's near the target's foot, since
// the news may hang over its head.
pub fn double_tap(tab: BrowserTab, target: Str) {
  tab.hover(target)
  box = tab.bounding_box(target)
  (x, y) = (box.width / 2.0, box.height - 5.0)
  tab.finger_down(target, x, y)
  tab.finger_up()
  wait(150ms)
  top = css(if tab.count(css("dialog")) > 0 { "dialog" } else { "body" })
  frame = tab.bounding_box(top)
  tab.finger_down(top, box.x + x - frame.x, box.y + y - frame.y)
  tab.finger_up()
}

pub fn run_hours(tab: BrowserTab, hours: Int) {
  for _ in 0..hours { tab.click("One hour") }
}

// Runs some hours, and answers any trip: the shift's first with `fixes[0]`, and so on.
pub fn work_hours(tab: BrowserTab, hours: Int, fixes: [Fix]) {
  for _ in 0..hours {
    tab.click("One hour")
    if tab.is_visible("Compressor trip") {
      tab.click(fixes[saved_shift(tab).forecast.outages.size - 1].label)
    }
  }
}

// A new shift that has been worked for some hours. If it `is_advised`, the switch is on.
pub fn worked(scenario: Scenario, hours: Int, fixes: [Fix], is_advised: Bool) -> BrowserTab {
  tab = begin(scenario.label)
  if is_advised { tab.click(switch) }
  work_hours(tab, hours, fixes)
  tab
}

pub fn send_cold_snap(tab: BrowserTab, degrees: Int) {
  tab.click("Cold snap")
  tab.type("Degrees colder", "{degrees}")
  tab.type("Hours of notice", "0")
  tab.click("Send the forecast")
}

// Moves a slider and lets it go, for one of the sliders' spans.
pub fn slide(tab: BrowserTab, slider: Str, value: Int, span: Str) {
  tab.click(span)
  tab.type(slider, "{value}")
  tab.press_in(slider, "tab")
}

pub fn set_reserve(tab: BrowserTab, tonnes: Int) {
  tab.type("Reserve, in tonnes", "{tonnes}")
  tab.click("Set the reserve")
}

// Each run of hours that the recommendation lists as under the reserve, as "Mon 00:00 to Mon
// 04:00".
pub fn dips(tab: BrowserTab) -> List<Text> { tab.texts(css(".dips b")) }

// The tonnes by which the recommendation says that it cuts a customer.
pub fn cut_to(tab: BrowserTab, customer: Str) -> Int {
  tab.texts(css(".cuts b")).filter_map(cut => cut.strip_prefix("{customer} by ")).sum(number_in)
}

// The weighted shortfall of the cuts that the recommendation lists.
pub fn listed_weighted_shortfall(tab: BrowserTab) -> Int {
  tab.texts(css(".cuts b")).sum(cut => {
    (customer, some(amount)) = cut.cut_text(" by ") else panic("{cut} has no amount")
    number_in(amount) * match customer {
      "Homes" => 10
      "Border" => 3
      else => 1
    }
  })
}

// The log's entries, newest first.
pub fn log(tab: BrowserTab) -> List<Text> { tab.texts(css(".logbook .item")) }

pub fn saved_shift(tab: BrowserTab) -> Shift {
  json.decode<replay.Record>(tab.stored(:local, "shift") else panic("nothing was saved")).restore()
}

// The whole text of the one element that a selector finds.
pub fn text_of(tab: BrowserTab, selector: Str) -> Text {
  [text] = tab.texts(css(selector)) else panic("{selector} should match just one element")
  text
}

// Moves the pointer to the middle of an hour on a chart, at a share of the chart's height.
pub fn point_at_hour(tab: BrowserTab, selector: Str, hour: Int, height: F64 = 0.5) {
  box = tab.bounding_box(css(selector))
  tab.point_at(css(selector), box.width * (F64(hour) + 0.5) / 72.0, box.height * (1.0 - height))
}

// The whole number in a figure such as "−1,250 t" or "813 t/h".
pub fn number_in(figure: Str) -> Int {
  figure.cut(' ').0.replace(",", "").replace("−", "-").to_int() else panic("{figure} has no number")
}
