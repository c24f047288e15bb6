// Steps and readings that the page's tests share.
import test_tabs { BrowserTab, css }

pub fn run_hours(tab: BrowserTab, hours: Int) {
  for _ in 0..hours { tab.click("One hour") }
}

// The whole text of the one element that a selector finds.
pub fn text_of(tab: BrowserTab, selector: Literal) -> Text {
  [text] = tab.texts(css(selector)) else panic("{selector} should match just one element")
  text
}
