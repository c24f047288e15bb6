import test_tabs { css, open_tab, wait }

with test_tabs

test "the clock runs an hour a second, pauses, and steps" {
  tab = open_tab("/")
  expect tab.texts(css(".clock")) == ["Monday 00:00"]
  tab.click("Run")
  wait(3500ms)
  tab.click("Pause")
  wait(5s)
  expect tab.texts(css(".clock")) == ["Monday 03:00"]
  tab.click("One hour")
  expect tab.texts(css(".clock")) == ["Monday 04:00"]
}

test "the clock stops by itself for news, even when it's fast" {
  tab = open_tab("/")
  tab.click("Fast")
  tab.click("Run")
  wait(4s)
  expect tab.texts(css(".clock")) == ["Monday 09:00"] and tab.is_visible("Run")
}

test "the picture shows each section's pressure, each station's load and each delivery" {
  tab = open_tab("/")
  expect tab.texts(css(".tank .pressure"))
    == ["67.0 bar", "57.0 bar", "63.0 bar", "56.0 bar", "60.0 bar", "55.0 bar"]
  expect tab.texts(css(".station .figure")) == ["86%", "55%", "44%"]

  // At midnight it's 2.9 °C, so homes take (110 + 11 × 12.1) × 0.58.
  expect tab.texts(css(".homes .figure")) == ["141 t/h"]
  expect tab.texts(css(".border .figure")) == ["450 t/h"]
  expect tab.texts(css(".power .figure")) == ["150 t/h"]
  expect tab.texts(css("figcaption")) == ["Now · Mon 00:00 · 3 °C"]

  // Plain is 15 bar up a range of 26, in a tank that's 50 high.
  expect tab.attribute(css(".tank.plain .level"), "height") == "28.8"
}
