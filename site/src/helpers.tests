// Steps and readings that the page's tests share.
import test_tabs { BrowserTab, css, open_tab }

pub fn begin(name: Str) -> BrowserTab {
  tab = open_tab("/")
  tab.click("Shifts")
  tab.click(name)
  tab
}

pub fn run_hours(tab: BrowserTab, hours: Int) {
  for _ in 0..hours { tab.click("One hour") }
}

// The whole text of the one element that a selector finds.
pub fn text_of(tab: BrowserTab, selector: Str) -> Text {
  [text] = tab.texts(css(selector)) else panic("{selector} should match just one element")
  text
}

// Moves the pointer to the middle of an hour on a chart, at a share of the chart's height.
pub fn point_at_hour(tab: BrowserTab, selector: Str, hour: Int, height: F64 = 0.5) {
  box = tab.bounding_box(css(selector))
  tab.point_at(css(selector), box.width * (F64(hour) + 0.5) / 72.0, box.height * (1.0 - height))
}

// The whole number in a figure such as "−1,250 t" or "813 t/h".
pub fn number_in(figure: Str) -> Int {
  figure.cut(' ').0.replace(",", "").replace("−", "-").to_int() else panic("{figure} has no number")
}
