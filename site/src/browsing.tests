// Helpers for the page tests.
import json
import test_tabs { BrowserTab, open_tab }
import ./rules/clip { Sound }
import ./rules/piece { Piece }
import ./rules/synth { Cue }
import ./state/speaker { Speaker }

pub fn open_with(piece: Piece) -> BrowserTab {
  tab = open_tab("/")
  tab.set_frame_rate(10)
  tab.store(:local, "piece", json.encode(piece))
  tab
}

pub data FakeSpeaker {}

pub FakeSpeaker is Speaker {
  fn wake(self) -> Speaker.wake { :ready }
  fn hush(self) {}
  fn play(self, _cue: Cue, _delay: Int) {}
  fn say(self, _words: Str) {}
}

// Each sound that has been sent to the speaker, with its delay.
pub fn played() -> List<(Sound, Int)> {
  Speaker.play.calls.map(call => (call.args.cue.sound, call.args.delay))
}

// Types in a field and leaves it.
pub fn enter(tab: BrowserTab, field: Str, text: Str) {
  tab.type(field, text)
  tab.press("tab")
}

pub fn saved(tab: BrowserTab) -> Piece {
  json.decode<Piece>(tab.stored(:local, "piece") else "") catch e { panic("{e}") }
}

// The track, start and end of each passage that's been saved, in order of time.
pub fn layout(tab: BrowserTab) -> List<(Int, Int, Int)> {
  saved(tab).timeline.in_order().map(passage => (passage.track, Int(passage.start), passage.end()))
}
