import json
import test_tabs { BrowserTab, becomes_true, css, role, wait }
import ../browsing { FakeSpeaker, answer_to, open_on, played, saved, tone_file }
import ../rules/helpers { introduced_piece }
import ./speaker { Speaker }

// It hears a tone that lasts `speaks_for`.
type FakeMicrophone { is_live: Bool = false, speaks_for: Int = 2000 }

FakeMicrophone is Microphone {
  fn open(edit self) -> Microphone.open {
    @is_live = true
    :on
  }

  fn is_on(self) -> Bool { @is_live }
  fn close(edit self) { @is_live = false }

  fn recording(self) -> Microphone.recording { :recorded(tone_file(@speaks_for)) }
}

with test_tabs, Speaker = FakeSpeaker {}

fn length_of_take(tab: BrowserTab) -> Int? { saved(tab).takes().first()?.length() }

test "recording by keyboard stops the playing, and Cancel keeps the take that was there"
    with Microphone = FakeMicrophone {} {
  set_time_limit(2m)
  tab = open_on(introduced_piece(), 1)
  tab.press("space")
  expect tab.is_visible("Pause")
  tab.press_in("Record", "enter")
  expect Microphone.is_live and tab.is_visible("Recording started.") and tab.is_focused("Stop")
  wait(2s)
  expect tab.texts(css(".prompt")) == ["Here are the visitors."]
  expect tab.texts(role(:timer)) == ["0:02.0 of 2:00"]
  expect answer_to(tab, () => tab.press("enter")).contains("Recording stopped.")
  expect becomes_true(5s, () => length_of_take(tab) == 2000)
  expect not Microphone.is_live and tab.is_focused("Record") and played().is_empty()
  first = saved(tab)
  tab.press("enter")
  wait(1s)
  expect Microphone.is_live
  expect answer_to(tab, () => tab.press("escape")) == "Recording canceled."
  wait(1s)
  expect saved(tab) == first and not Microphone.is_live and tab.is_visible("Play")
}

test "it stops itself at two minutes, and a recording that runs a moment over is kept"
    with Microphone = FakeMicrophone { speaks_for: 120_060 } {
  set_time_limit(4m)
  tab = open_on(introduced_piece(), 1)
  tab.set_frame_rate(1)
  tab.click("Record")
  wait(119s)
  expect Microphone.is_live
  wait(1100ms)
  expect not Microphone.is_live and becomes_true(20s, () => length_of_take(tab) == 120_000)
}

test "what was said is kept if the microphone is unplugged" with Microphone = FakeMicrophone {} {
  set_time_limit(2m)
  tab = open_on(introduced_piece(), 1)
  tab.click("Record")
  wait(2s)
  Microphone.is_live = false
  expect becomes_true(5s, () => length_of_take(tab) == 2000) and not tab.is_visible("Stop")
}

test "a take whose narration another tab has deleted meanwhile goes nowhere, and says so"
    with Microphone = FakeMicrophone {} {
  set_time_limit(2m)
  tab = open_on(introduced_piece(), 1)
  tab.click("Record")
  wait(2s)
  var without = introduced_piece()
  without.timeline.remove(1)
  tab.store(:local, "piece", json.encode(without))
  expect answer_to(tab, () => tab.click("Stop")).contains("its narration has gone")
  wait(2s)
  expect saved(tab) == without and not tab.has_text(css("body"), "The take was added")
}

test "a real microphone that's blocked, or hears nothing, says so and changes nothing" {
  set_time_limit(2m)
  tab = browsing.open_with_take()
  before = saved(tab)
  tab.set_allowed(:microphone, false)
  expect answer_to(tab, () => tab.click("Record")).starts_with("The microphone is blocked.")
  tab.set_allowed(:microphone, true)
  tab.click("Record")
  expect becomes_true(5s, () => tab.is_visible("Recording started."))
  wait(2s)
  tab.click("Stop")

  // It records by the machine's clock and not the test's, so its silence may also be too short.
  expect becomes_true(15s, () => tab.has_text(css("body"), "A take has to"))
  expect saved(tab) == before and not tab.is_visible("Stop")
}
