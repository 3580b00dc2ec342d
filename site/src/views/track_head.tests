import test_tabs { css }
import ../browsing { FakeSpeaker, open_in_march, open_with, played }
import ../rules/sample
import ../state/speaker { Speaker }

with test_tabs, Speaker = FakeSpeaker {}

test "a track plays in its own voice and ear, and not at all when it's muted" {
  tab = open_in_march()
  tab.click("Mute Track 1")
  tab.type("Voice of Track 2", "Reed")
  tab.click("More for Track 2")
  tab.click("Left ear")
  before = played().size
  tab.press_in("Playhead", "right")
  [call] = Speaker.play.calls[before..] else panic("one track is heard")
  expect call.args.cue.sound == :tone(6600)
    and call.args.cue.voice == :reed
    and call.args.cue.side == :left
}

test "tracks are added and removed, and are numbered from the top" {
  tab = open_in_march()
  tab.click("Add track")
  tab.click("More for Track 1")
  tab.click("Remove track")
  expect tab.texts(css("[aria-label='Track 1'] .block-title")) == ["Sea"]
  expect tab.texts(css(".track-head b")) == ["Track 1", "Track 2"]
}

test "a new track gets a spare voice while there is one, and six tracks are the most" {
  tab = open_with(sample.piece())
  for _ in 0..4 { tab.click("Add track") }
  expect List.filled_by(6, at => tab.value("Voice of Track {at + 1}"))
    == ["pan", "flute", "marimba", "reed", "pan", "pan"]
  expect tab.is_disabled("Add track")
}
