import test_tabs { css, wait }
import ../browsing { FakeSpeaker, choose, enter, open_with, open_with_take, played, takes_played }
import ../rules/clock
import ../rules/helpers { air_alone, empty_piece, lay }
import ../rules/passage { Narration }
import ../rules/piece { Piece }

with test_tabs, Speaker = FakeSpeaker {}

fn spring() -> Piece { air_alone([12, 0, none, 24, 7, 1]) }

test "playing sounds each month once and on time, while its figure shows" {
  tab = open_with(spring())
  tab.click("Play")
  wait(700ms)
  expect tab.texts(css(".subject")) == ["Air, February 2024"] and tab.texts(css(".amount")) == ["0"]
  wait(500ms)
  expect tab.texts(css(".amount")) == ["No figure"] and tab.texts(css(".pitch")) == ["hiss"]
  expect (tab.attribute(css(".glow"), "style") else "").contains("left: 33.3")
  wait(3s)
  expect played() == [
    (:tone(7200), 0), (:tone(6000), 500), (:hiss, 1000), (:tone(8400), 1500), (:tone(6700), 2000),
    (:tone(6100), 2500),
  ]
  expect tab.is_visible("Play") and tab.texts(css(".time strong")) == ["0:03.0"]
}

test "two long clips and a gap reach the speaker once each, in order, and ahead of time" {
  var piece = empty_piece()
  _ = lay(edit piece, "Air", [0, 1, 2, 3, 4, 5, 6, 7])
  _ = lay(edit piece, "Sea", [20, none, 22], track: 2, start: 1250)
  _ = piece.timeline.insert_narration(3000, Narration { script: "", length: 2000 })
  tab = open_with(piece)
  tab.click("Play")
  expected: List<(Sound, Int)> = [
    (:tone(6000), 0), (:tone(6100), 500), (:tone(6200), 1000), (:tone(8000), 1250),
    (:tone(6300), 1500), (:hiss, 1750), (:tone(6400), 2000), (:tone(8200), 2250),
    (:tone(6500), 2500), (:tone(6600), 5000), (:tone(6700), 5500),
  ]
  for second in 1..=7 {
    expect played().size >= expected.count(((_, delay)) => delay < second * 1000)
    wait(1s)
  }

  expect played() == expected
}

test "an edit while playing cuts off what was sent, and goes on from the next month" {
  var piece = spring()
  _ = lay(edit piece, "Sea", [3, 3, 3, 3, 3, 3], track: 2)
  tab = open_with(piece)
  tab.click("Play")
  wait(1200ms)
  (hushes, before) = (Speaker.hush.calls.size, played().size)
  tab.click("Mute Track 2")
  wait(5s)
  expect Speaker.hush.calls.size == hushes + 1
  expect played()[before..].map(it => it.0) == [:tone(8400), :tone(6700), :tone(6100)]
}

test "a pause cuts the sound off, and playing goes on from that month" {
  tab = open_with(spring())
  tab.click("Play")
  wait(1700ms)
  hushes = Speaker.hush.calls.size
  tab.click("Pause")
  expect Speaker.hush.calls.size == hushes + 1
  wait(5s)
  before = played().size
  tab.click("Play")
  wait(5s)
  expect played()[before..] == [(:tone(8400), 0), (:tone(6700), 500), (:tone(6100), 1000)]
}

test "narration is read aloud once, unless that's turned off" {
  var piece = spring()
  _ = piece.timeline.insert_narration(500, Narration { script: "Then none.", length: 1000 })
  tab = open_with(piece)
  tab.click("Play")
  wait(700ms)
  expect tab.texts(css("q")) == ["Then none."]
  wait(5s)
  tab.click("Read narration aloud")
  tab.click("Play")
  wait(5s)
  expect Speaker.say.calls.map(call => call.args.words) == ["Then none."]
}

test "the arrow keys step a month at a time, and a screen reader gets its figure" {
  var piece = spring()
  piece.series[0].remarks[helpers.january + 2] = "A storm"
  tab = open_with(piece)
  tab.press_in("Playhead", "right")
  expect tab.attribute("Playhead", "aria-valuetext") == "0, Air, February 2024"
  tab.press("right")
  expect tab.attribute("Playhead", "aria-valuetext") == "No figure, Air, March 2024. A storm"
  tab.press("left")
  tab.press("left")
  expect played() == [(:tone(6000), 0), (:hiss, 0), (:tone(6000), 0), (:tone(7200), 0)]
  tab.click("Play")
  wait(600ms)
  expect tab.attribute("Playhead", "aria-valuetext") == "Playing"
}

test "dragging along the ruler sounds each month that it comes to, until it's let go" {
  tab = open_with(spring())
  second = tab.bounding_box("Playhead").width / 20.0
  tab.point_at("Playhead", 0.1 * second, 10.0)
  tab.pointer_down()
  for time in [0.3, 0.6, 0.9, 1.7] { tab.point_at("Playhead", time * second, 10.0) }
  tab.pointer_up()
  tab.point_at("Playhead", 2.2 * second, 10.0)
  expect played() == [(:tone(7200), 0), (:tone(6000), 0), (:tone(8400), 0)]
  expect tab.texts(css(".amount")) == ["24"]
}

test "a browser with no sound says so" {
  tab = open_with(spring())
  Speaker.wake.answer_next(:silent)
  tab.click("Play")
  expect tab.is_visible("This browser isn't playing sound.")
}

test "turning the narration off cuts it short, and the piece plays on" {
  var piece = spring()
  _ = piece.timeline.insert_narration(0, Narration { script: "Here is spring.", length: 3000 })
  tab = open_with(piece)
  tab.click("Play")
  wait(1s)
  hushes = Speaker.hush.calls.size
  tab.click("Read narration aloud")
  wait(6s)
  expect Speaker.hush.calls.size == hushes + 1 and played().size == 6
}

test "each take is played once and whole, even just after a reload, and the voice reads the rest" {
  set_time_limit(2m)
  tab = open_with_take()
  tab.click("Duplicate passage")
  enter(tab, "Trim from start (seconds)", "1")
  tab.press_in("Playhead", "end")
  tab.click("Add narration")
  enter(tab, "Script", "Goodbye.")
  tab.reload()
  before = played().size
  tab.click("Play")
  wait(15s)
  expect takes_played() == [(4230, 0), (3230, 4300)] and played()[before].1 == 7600
  expect Speaker.say.calls.map(call => call.args.words) == ["Goodbye."]
  samples = Speaker.play_take.calls[0].args.samples
  expect helpers.peak_of(samples) == 90 and helpers.share_at(samples, 440.0) > 0.999
}

test "the switch leaves a take alone, an edit keeps it in step, and a pause cuts it off" {
  set_time_limit(2m)
  tab = open_with_take()
  tab.click("Play")
  wait(1s)
  hushes = Speaker.hush.calls.size
  tab.click("Read narration aloud")
  expect Speaker.hush.calls.size == hushes and takes_played() == [(4230, 0)]
  tab.click("Mute Track 2")
  [_, (rest, 0)] = takes_played() else panic("the take goes on at once")
  expect tab.texts(css(".time strong")) == [clock.tenths(4230 - rest)] and rest <= 3300
  (whole, tail) = (Speaker.play_take.calls[0].args.samples, Speaker.play_take.calls[1].args.samples)
  expect tail == whole[whole.size - tail.size..]
  tab.click("Pause")
  wait(5s)
  expect Speaker.hush.calls.size == hushes + 2 and takes_played().size == 2
  tab.click("Play")
  expect takes_played()[2..] == [(4230, 0)]
}

test "listening to a clip under a take plays just that much of it, and both make room" {
  set_time_limit(2m)
  tab = open_with_take()
  choose(tab, 2)
  enter(tab, "Starts at (seconds)", "1")
  tab.click("Listen")
  wait(5s)
  expect takes_played() == [(2000, 0)]
  expect helpers.peak_of(Speaker.play_take.calls[0].args.samples) == 50
  expect Speaker.play.calls.map(call => call.args.cue.level) == List.filled(4, 0.2375)
}
