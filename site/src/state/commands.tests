import test_tabs { wait }
import ../browsing { FakeSpeaker, layout, open_in_march, played }
import ./speaker { Speaker }

with test_tabs, Speaker = FakeSpeaker {}

test "narration opens a gap in both tracks, before the month that's lit" {
  tab = open_in_march()
  tab.click("Add narration")
  expect layout(tab)
    == [(1, 0, 1000), (2, 0, 1000), (0, 1000, 4000), (1, 4000, 5000), (2, 4000, 5000)]
}

test "a split cuts the top clip first, and never cuts twice in one place" {
  tab = open_in_march()
  tab.click("Split clip")
  expect layout(tab) == [(1, 0, 1000), (2, 0, 2000), (1, 1000, 2000)]
  tab.click("Split clip")
  expect tab.is_visible("Sea: March to April 2024, at 0:01.0") and tab.is_disabled("Split clip")
}

test "reference notes give the bottom, middle and top of the scale" {
  tab = open_in_march()
  tab.click("Add reference notes")
  expect tab.is_visible("Reference notes: 0, then 12, then 24, at 0:01.0")
  before = played().size
  tab.click("Play")
  wait(2s)
  expect played()[before..before + 3] == [(:tone(6000), 0), (:tone(7200), 800), (:tone(8400), 1600)]
}

test "another reference note leaves the tracks in step" {
  tab = open_in_march()
  tab.click("Add reference notes")
  tab.click("Add a note")
  expect layout(tab)[2..] == [(1, 1000, 4200), (1, 4200, 5200), (2, 4200, 5200)]
}

test "a copy of narration gets a gap of its own" {
  tab = open_in_march()
  tab.click("Add narration")
  tab.click("Duplicate passage")
  expect layout(tab)[2..] == [(0, 1000, 4000), (0, 4000, 7000), (1, 7000, 8000), (2, 7000, 8000)]
}
