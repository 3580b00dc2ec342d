import test_tabs { BrowserTab, css, wait }
import ../browsing { FakeSpeaker, layout, open_with, played }
import ../rules/helpers { air_and_sea }
import ./speaker { Speaker }

with test_tabs, Speaker = FakeSpeaker {}

// Two clips play together, and the playhead is on their third month.
fn open_in_march() -> BrowserTab {
  tab = open_with(air_and_sea(track: 2))
  tab.press_in("Playhead", "right")
  tab.press("right")
  tab
}

test "narration opens a gap in both tracks, before the month that's lit" {
  tab = open_in_march()
  tab.click("Add narration")
  expect layout(tab)
    == [(1, 0, 1000), (2, 0, 1000), (0, 1000, 4000), (1, 4000, 5000), (2, 4000, 5000)]
}

test "a split cuts the top clip first, and never cuts twice in one place" {
  tab = open_in_march()
  tab.click("Split clip")
  expect layout(tab) == [(1, 0, 1000), (2, 0, 2000), (1, 1000, 2000)]
  tab.click("Split clip")
  expect tab.is_visible("Sea: March to April 2024, at 0:01.0") and tab.is_disabled("Split clip")
}

test "reference notes give the bottom, middle and top of the scale" {
  tab = open_in_march()
  tab.click("Add reference notes")
  expect tab.is_visible("Reference notes: 0, then 12, then 24, at 0:01.0")
  before = played().size
  tab.click("Play")
  wait(2s)
  expect played()[before..before + 3] == [(:tone(6000), 0), (:tone(7200), 800), (:tone(8400), 1600)]
}

test "another reference note leaves the tracks in step" {
  tab = open_in_march()
  tab.click("Add reference notes")
  tab.click("Add a note")
  expect layout(tab)[2..] == [(1, 1000, 4200), (1, 4200, 5200), (2, 4200, 5200)]
}

test "a copy of narration gets a gap of its own" {
  tab = open_in_march()
  tab.click("Add narration")
  tab.click("Duplicate passage")
  expect layout(tab)[2..] == [(0, 1000, 4000), (0, 4000, 7000), (1, 7000, 8000), (2, 7000, 8000)]
}

test "a track plays in its own voice and ear, and not at all when it's muted" {
  tab = open_in_march()
  tab.click("Mute Track 1")
  tab.type("Voice of Track 2", "Reed")
  tab.click("More for Track 2")
  tab.click("Left ear")
  before = played().size
  tab.press_in("Playhead", "right")
  [call] = Speaker.play.calls[before..] else panic("one track is heard")
  expect call.args.cue.sound == :tone(6600)
    and call.args.cue.voice == :reed
    and call.args.cue.side == :left
}

test "tracks are added and removed, and are numbered from the top" {
  tab = open_in_march()
  tab.click("Add track")
  tab.click("More for Track 1")
  tab.click("Remove track")
  expect tab.texts(css("[aria-label='Track 1'] .block-title")) == ["Sea"]
  expect tab.texts(css(".track-head b")) == ["Track 1", "Track 2"]
}

test "a zoomed timeline keeps the playhead in view" {
  tab = open_in_march()
  for _ in 0..5 { tab.click("Zoom in") }
  wait(100ms)
  expect tab.bounding_box(css(".playhead")).overlaps(tab.bounding_box(css("#scroller")))
}
