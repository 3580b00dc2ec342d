import test_tabs { css, wait }
import ../browsing { FakeSpeaker, open_in_march, open_with }
import ../rules/helpers { air_alone }
import ../state/speaker { Speaker }

with test_tabs, Speaker = FakeSpeaker {}

test "the playhead is drawn at its time on the ruler" {
  tab = open_with(air_alone([12, 0, none, 24, 7, 1]))
  for _ in 0..4 { tab.press_in("Playhead", "right") }
  expect tab.texts(css(".ruler span"))[..3] == ["0:00", "0:02", "0:04"]
  mark = tab.bounding_box(css(".ruler span", text: "0:02"))
  expect tab.texts(css(".time strong")) == ["0:02.0"]
    and tab.bounding_box(css(".playhead")).x == mark.x
}

test "a zoomed timeline keeps the playhead in view" {
  tab = open_in_march()
  for _ in 0..5 { tab.click("Zoom in") }
  wait(100ms)
  expect tab.bounding_box(css(".playhead")).overlaps(tab.bounding_box(css("#scroller")))
}
