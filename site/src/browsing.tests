// Helpers for the page tests.
import json
import test_tabs { BrowserTab, becomes_true, css, open_tab }
import ./rules/clip { Sound }
import ./rules/helpers
import ./rules/piece { Piece }
import ./rules/synth { Cue }
import ./state/speaker { Speaker }

pub fn open_with(piece: Piece) -> BrowserTab {
  tab = open_tab("/")
  tab.set_frame_rate(10)
  tab.store(:local, "piece", json.encode(piece))
  tab
}

// This goes by the keyboard, since a click would also move the playhead.
pub fn choose(tab: BrowserTab, id: Int) { tab.press_in(css("#passage-{id}"), "enter") }

// Opens a piece, and chooses the passage that has this id.
pub fn open_on(piece: Piece, id: Int) -> BrowserTab {
  tab = open_with(piece)
  choose(tab, id)
  tab
}

// Two clips play together, and the playhead is on their third month.
pub fn open_in_march() -> BrowserTab {
  tab = open_with(helpers.air_and_sea(track: 2))
  tab.press_in("Playhead", "right")
  tab.press("right")
  tab
}

pub data FakeSpeaker {}

pub FakeSpeaker is Speaker {
  fn wake(self) -> Speaker.wake { :ready }
  fn hush(self) {}
  fn play(self, _cue: Cue, _delay: Int) {}
  fn play_take(self, _samples: [F32], _delay: Int) {}
  fn say(self, _words: Str) {}
  fn stop_saying(self) {}
}

// Each sound that has been sent to the speaker, with its delay.
pub fn played() -> List<(Sound, Int)> {
  Speaker.play.calls.map(call => (call.args.cue.sound, call.args.delay))
}

// The length and the delay of each take that has been sent to the speaker.
pub fn takes_played() -> List<(Int, Int)> {
  Speaker.play_take.calls.map(
    call => ((call.args.samples.size * 10).ceil_div(441), call.args.delay)
  )
}

// Types in a field and leaves it.
pub fn enter(tab: BrowserTab, field: Str, text: Str) {
  tab.type(field, text)
  tab.press("tab")
}

pub fn saved(tab: BrowserTab) -> Piece {
  json.decode<Piece>(tab.stored(:local, "piece") else "") catch e { panic("{e}") }
}

// The track, start and end of each passage that's been saved, in order of time.
pub fn layout(tab: BrowserTab) -> List<(Int, Int, Int)> {
  saved(tab).timeline.in_order().map(passage => (passage.track, Int(passage.start), passage.end()))
}

// A WAV file at 48,000 samples a second, with these in the left ear and silence in the right.
pub fn wav_file(samples: [F32]) -> List<u8> {
  var bytes = List<u8>()
  bytes.extend("RIFF")
  bytes.put_le32(u32(36 + samples.size * 4))
  bytes.extend("WAVEfmt ")
  for word in [u32(16), 0x2_0001, 48_000, 192_000, 0x10_0004] { bytes.put_le32(word) }
  bytes.extend("data")
  bytes.put_le32(u32(samples.size * 4))
  for sample in samples {
    bytes.put_le32(u16.wrap((F64(sample) * 32_767.0).round().to_int_clamped(-32_767, 32_767)))
  }

  bytes
}

pub fn tone_file(length: Int, peak: F64 = 0.1) -> List<u8> {
  wav_file(helpers.tone(440.0, peak, length, rate: 48_000))
}

// Takes a step, and gives the words of the toast that it leads to.
pub fn answer_to(tab: BrowserTab, step: fn()) -> Text {
  while tab.count(css(".toast")) > 0 { test_tabs.wait(1s) }
  step()
  expect becomes_true(20s, () => tab.count(css(".toast")) > 0)
  tab.texts(css(".toast")).map(text => text.replace(" ×", "")).join(" ")
}

// Opens a file as the chosen narration's take, and gives what the page says to that.
pub fn open_take(tab: BrowserTab, file: [u8]) -> Text {
  tab.add_file("take.wav", "audio/wav", file)
  answer_to(tab, () => tab.type("Open an audio file", "take.wav"))
}

// The introduced piece, with its narration chosen and given 4.23 seconds of 440 Hz.
pub fn open_with_take() -> BrowserTab {
  tab = open_on(helpers.introduced_piece(), 1)
  expect open_take(tab, tone_file(4230)) == "The take was added. It lasts 4.23 seconds."
  tab
}

// The samples of the WAV file.
pub fn download_audio(tab: BrowserTab) -> List<u8> {
  before = tab.downloads().size
  tab.click("Download audio")
  expect becomes_true(20s, () => tab.downloads().size > before)
  tab.downloads()[before].body[44..]
}
