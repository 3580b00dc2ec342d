import test_tabs { BrowserTab, css }
import ../browsing {
  FakeSpeaker, answer_to, download_audio, enter, layout, open_on, open_take, open_with_take, saved,
  tone_file, wav_file,
}
import ../rules/helpers { audio_of, channel, introduced_piece, lay, peak_of, share_at, tone }
import ../rules/sample
import ../rules/synth { samples_in }
import ./speaker { Speaker }

with test_tabs, Speaker = FakeSpeaker {}

const start_field = "Trim from start (seconds)"
const end_field = "Trim from end (seconds)"

fn has_gap(tab: BrowserTab, gap: Int) -> Bool {
  layout(tab) == [(0, 0, gap), (1, gap, gap + 2000), (2, gap, gap + 2000)]
}

test "a file becomes the take, in one step that Undo and Redo go back and forth over" {
  set_time_limit(2m)
  tab = open_with_take()
  expect has_gap(tab, 4300)
  bytes = download_audio(tab)
  spoken = channel(bytes, 1, 0, 4230)
  expect spoken == channel(bytes, 0, 0, 4230)
  expect peak_of(spoken) == 90 and share_at(spoken, 440.0) > 0.999
  expect bytes[samples_in(4300) * 4..] == audio_of(introduced_piece())[samples_in(3000) * 4..]
  tab.click("Undo")
  expect saved(tab) == introduced_piece() and tab.is_disabled("Undo")
  tab.click("Redo")
  expect download_audio(tab) == bytes
}

test "trims set the gap, which can then be lengthened but not shortened" {
  set_time_limit(2m)
  tab = open_with_take()
  enter(tab, start_field, "1")
  enter(tab, end_field, "0.5")
  expect tab.is_visible("The take lasts 2.73 seconds.") and has_gap(tab, 2800)
  enter(tab, "Lasts (seconds)", "1")
  expect has_gap(tab, 2800) and tab.value("Lasts (seconds)") == "2.8"
  tab.drag(css("#passage-1 .handle"), css(".narration-head"))
  expect has_gap(tab, 2800)
  enter(tab, "Lasts (seconds)", "5")
  enter(tab, "Script", "word ".repeat(40))

  // This rounds to the trim that it has, so it's no change.
  enter(tab, start_field, "1.004")
  expect has_gap(tab, 5000)
  tab.click(css("[role=tab]", showing: "Checks"))
  expect tab.texts(css("#checks h4"))
    == ["The script has changed since its take was made", "Sea: no reference notes come first"]

  tab.click("Passage")
  tab.click("Keep this take")
  expect has_gap(tab, 5000) and not tab.is_visible("Keep this take")
  tab.click("Take the trim off")
  expect has_gap(tab, 4300)
  tab.click("Remove the take")
  expect has_gap(tab, 4300) and saved(tab).takes().is_empty() and tab.is_focused(css("#take"))
  tab.click("Undo")
  expect tab.is_visible("The take lasts 4.23 seconds.")
}

test "a take's length is given to a hundredth of a second, and other lengths to a tenth" {
  set_time_limit(2m)
  tab = open_on(sample.piece(), 1)
  expect open_take(tab, tone_file(1040)) == "The take was added. It lasts 1.04 seconds."
  expect tab.is_visible("The take lasts 1.04 seconds.") and tab.value("Lasts (seconds)") == "1.1"
  tab.click(css("[role=tab]", showing: "Checks"))
  expect tab.texts(css("#checks .detail"))[0]
    == "Other narration is recorded, so this would be 3.5 seconds of dead air."
  tab.click("Listening guide")
  expect tab.has_text(css("article"), "together with Stay-over visitors. It takes 5.8 seconds.")
}

test "a new take replaces the old one and its trim, and a click sets its level until it's trimmed" {
  set_time_limit(2m)
  tab = open_with_take()
  enter(tab, end_field, "1")
  samples = tone(440.0, 0.8, 25, rate: 48_000) + tone(440.0, 0.1, 2975, rate: 48_000)
  _ = open_take(tab, wav_file(samples))
  whole = download_audio(tab)
  expect peak_of(channel(whole, 0, 0, 100)) == 90 and peak_of(channel(whole, 0, 100, 3000)) == 11
  enter(tab, start_field, "0.2")
  expect has_gap(tab, 2800) and peak_of(channel(download_audio(tab), 0, 0, 2800)) == 90
}

test "what's refused says why, and leaves the first take" {
  set_time_limit(3m)
  tab = open_with_take()
  (piece, bytes) = (saved(tab), download_audio(tab))
  expect open_take(tab, "Not a sound".bytes) == Refusal.unreadable.reason
  expect open_take(tab, []) == Refusal.unreadable.reason
  expect open_take(tab, tone_file(3000, peak: 0.0)) == Refusal.too_quiet.reason
  expect open_take(tab, tone_file(3000, peak: 0.0009)) == Refusal.too_quiet.reason
  expect open_take(tab, tone_file(300)) == Refusal.too_short.reason
  expect open_take(tab, tone_file(121_000)) == Refusal.too_long.reason
  expect answer_to(tab, () => enter(tab, start_field, "4")) == Refusal.too_short.reason
  expect answer_to(tab, () => enter(tab, end_field, "-1")) == Refusal.negative_trim.reason
  expect tab.value(start_field) == "0" and saved(tab) == piece and download_audio(tab) == bytes
  tab.click("Undo")
  expect tab.is_disabled("Undo")
}

test "a trim that leaves only silence is refused" {
  set_time_limit(2m)
  tab = open_with_take()
  _ = open_take(tab, wav_file(tone(440.0, 0.1, 400, rate: 48_000) + List.filled(48_000, F32(0.0))))
  expect answer_to(tab, () => enter(tab, start_field, "0.5")) == Refusal.too_quiet.reason
  expect has_gap(tab, 1400)
}

test "a take can't carry the piece past ten minutes" {
  set_time_limit(2m)
  var long = introduced_piece()
  _ = lay(edit long, "Yachts", [1, 2], start: 598_000)
  tab = open_on(long, 1)
  expect open_take(tab, tone_file(4230)) == "That would make the piece longer than 10 minutes."
  expect saved(tab) == long and tab.is_disabled("Undo")
}

test "full storage refuses a take and a trim" {
  set_time_limit(2m)
  tab = open_with_take()
  piece = saved(tab)
  tab.set_storage_full(true)
  expect open_take(tab, tone_file(1000)) == shelf.no_room
  expect answer_to(tab, () => enter(tab, start_field, "1")) == shelf.no_room
  expect saved(tab) == piece and tab.is_visible("The take lasts 4.23 seconds.")
  tab.set_storage_full(false)
  tab.click("Undo")
  expect tab.is_disabled("Undo")
  expect open_take(tab, tone_file(1000)) == "The take was added. It lasts 1 second."
}
