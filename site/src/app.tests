import test_tabs { becomes_true, browser_only, css, open_tab }

with test_tabs

test "a first visit opens the sample" {
  tab = open_tab("/")
  expect tab.texts(css(".block-title")) == [
    "Reference notes", "Stay-over visitors", "Stay-over visitors", "Cruise passengers",
    "Yacht arrivals",
  ]
}

test "the real speaker plays in a real browser" {
  browser_only()
  tab = open_tab("/")
  tab.press_in("Playhead", "pagedown")
  tab.click("Play")
  expect becomes_true(10s, () => tab.texts(css(".amount")) == ["100,000"])
  expect tab.count(css("[role=alert]")) == 0 and tab.browser_messages().is_empty()
}
