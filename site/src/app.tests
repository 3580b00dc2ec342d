import test_tabs { becomes_true, css, open_tab }
import ./browsing { choose }
import ./rules/piece

with test_tabs

test "a first visit opens the sample" {
  tab = open_tab("/")
  expect tab.texts(css(".block-title")) == [
    "Reference notes", "Stay-over visitors", "Stay-over visitors", "Cruise passengers",
    "Yacht arrivals",
  ]
}

test "the real speaker plays in a real browser" {
  tab = open_tab("/")
  tab.press_in("Playhead", "pagedown")
  tab.click("Play")
  expect becomes_true(10s, () => tab.texts(css(".amount")) == ["100,000"])
  expect tab.count(css("[role=alert]")) == 0 and tab.browser_messages().is_empty()
}

test "the real speaker plays a take" {
  set_time_limit(2m)
  tab = browsing.open_with_take()
  tab.click("Play")
  expect becomes_true(10s, () => tab.texts(css(".amount")) == ["1", "24"])
  expect tab.count(css("[role=alert]")) == 0 and tab.browser_messages().is_empty()
}

test "the page fits a phone" {
  tab = open_tab("/")
  tab.resize(360, 740)
  choose(tab, 4)
  for panel in ["Passage", "Scales", "Checks"] {
    tab.click(css("[role=tab]", showing: panel))
    expect not tab.overflows_horizontally(css("html"))
  }
}

// A test can't see the arrow, so its shape was checked in a picture.
test "on a phone, each menu of voices has room for “Steel pan” and a whole arrow" {
  tab = open_tab("/")
  tab.resize(390, 800)
  (before, name, arrow) = (7.0, 58.0, 35.0)
  widths = tab.bounding_boxes(css(".track-head select")).map(box => box.width)
  expect widths.size == 2 and widths.all(width => width >= before + name + arrow)
}

test "random clicks and typing break nothing" {
  set_time_limit(8m)
  tab = open_tab("/")
  tab.set_frame_rate(4)
  tab.run_random_steps(150)
  expect piece.decode(tab.stored(:local, "piece") else "") is not none
}
