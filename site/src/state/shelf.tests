import test_tabs { BrowserTab, becomes_true, css, open_tab }
import ../browsing {
  FakeSpeaker, answer_to, choose, download_audio, enter, open_take, open_with_take, saved,
  tone_file,
}
import ../rules/helpers { channel, peak_of }
import ./speaker { Speaker }

with test_tabs, Speaker = FakeSpeaker {}

fn key_of(tab: BrowserTab) -> Text { prefix + saved(tab).audio_ids()[0] }

// Whether the take is heard up to this time, and then stops.
fn ends_at(bytes: [u8], time: Int) -> Bool {
  peak_of(channel(bytes, 0, time - 10, time)) == 90
    and peak_of(channel(bytes, 0, time, time + 70)) == 0
}

test "a copy is trimmed separately, and outlasts the first and a reload" {
  set_time_limit(2m)
  tab = open_with_take()
  tab.click("Duplicate passage")
  enter(tab, "Trim from start (seconds)", "1")
  both = download_audio(tab)
  expect ends_at(both, 4230) and ends_at(both, 4300 + 3230)
  tab.press_in(css("#passage-1"), "delete")
  tab.reload()
  expect download_audio(tab) == both[4300 * 1764 / 10..]
}

test "a reload clears away a sound that the piece no longer has" {
  set_time_limit(2m)
  tab = open_with_take()
  first = key_of(tab)
  _ = open_take(tab, tone_file(1000))
  expect tab.stored_file(first) is not none
  tab.reload()
  expect becomes_true(5s, () => tab.stored_file(first) is none)
  expect tab.stored_file(key_of(tab)) is not none
}

test "Undo brings a sound back for both tabs, though the other had cleared it away" {
  set_time_limit(2m)
  one = open_with_take()
  (key, bytes) = (key_of(one), download_audio(one))
  one.click("Remove the take")
  other = open_tab("/")
  expect becomes_true(5s, () => other.stored_file(key) is none)
  one.click("Undo")
  expect becomes_true(5s, () => other.stored_file(key) is not none)
  one.close()
  expect download_audio(other) == bytes
}

test "a sound that the browser has lost is reported, and never downloaded as silence" {
  set_time_limit(2m)
  tab = open_with_take()
  tab.store_file(key_of(tab), [1, 2, 3])
  tab.reload()
  choose(tab, 1)
  expect answer_to(tab, () => tab.click("Download audio")).contains("sound of a take is missing")
  expect tab.downloads().is_empty() and tab.has_text(css("#take"), "lost the take's sound")
  _ = open_take(tab, tone_file(4230))
  expect ends_at(download_audio(tab), 4230)
}

test "a piece that's only a take can be downloaded" {
  set_time_limit(2m)
  tab = open_with_take()
  for track in ["Mute Track 1", "Mute Track 2"] { tab.click(track) }
  expect download_audio(tab).size == 4300 * 1764 / 10
}
