import test_tabs { BrowserTab, becomes_true, css, open_tab }
import ../browsing {
  FakeSpeaker, answer_to, choose, enter, open_take, open_with, open_with_take, saved,
}
import ../rules/helpers { empty_piece, lay }
import ../rules/passage { Narration, narration_track }
import ./speaker { Speaker }

with test_tabs, Speaker = FakeSpeaker {}

fn sea_before_air() -> Piece {
  var made = empty_piece()
  _ = lay(edit made, "Air", [12, 0], start: 3500)
  _ = lay(edit made, "Sea", [3], track: 2)
  made
}

test "the audio runs the length of the piece, and leaves out a muted track" {
  tab = open_with(sea_before_air())
  tab.click("Mute Track 2")
  tab.click("Download audio")
  expect becomes_true(5s, () => tab.downloads().size == 1)
  file = tab.downloads()[0]
  expect file.name == "Test.wav" and file.body.size == 44 + 4500 * 1764 / 10
  (before, during) = (file.body[44..44 + 617_400], file.body[44 + 617_400..])
  expect before.all(byte => byte == 0) and during.any(byte => byte != 0)
}

test "the audio is of the piece as it was, whatever is changed while it's being mixed" {
  var long = sea_before_air()
  _ = lay(edit long, "Yachts", [7], start: 20_000)
  tab = open_with(long)
  tab.click("Download audio")
  tab.click("Mute Track 1")
  expect tab.downloads().is_empty()
  expect becomes_true(5s, () => tab.downloads().size == 1)
  body = tab.downloads()[0].body
  expect body.size == 44 + 20_500 * 1764 / 10
    and body[44 + 20_000 * 1764 / 10..].any(byte => byte != 0)
}

test "a piece that's saved to a file opens again, and another file is refused" {
  tab = open_with(sea_before_air())
  tab.click("File")
  tab.click("Save the piece to a file")
  tab.add_file("mine.json", "application/json", tab.downloads()[0].body)
  tab.add_file("other.json", "application/json", `{"name":"left-pad"}`.bytes)
  tab.click("File")
  tab.click("Start an empty piece")
  expect tab.count(css(".block")) == 0 and tab.is_disabled("Download audio")
  tab.click("File")
  tab.type("Open a saved piece", "mine.json")
  expect tab.texts(css(".block-title")) == ["Air", "Sea"]
  tab.click("File")
  tab.type("Open a saved piece", "other.json")
  expect tab.is_visible("That isn't a piece that was saved from this page.")
    and tab.count(css(".block")) == 2
}

test "the audio and the guide end with the last passage that isn't muted, but the timeline doesn't" {
  (has_narration, seconds) = each((false, 2), (true, 5))
  var made = empty_piece()
  _ = lay(edit made, "Air", [1, 5, 9, 13])
  _ = lay(edit made, "Sea", List.filled(12, some(20)), track: 2)
  if has_narration {
    _ = made.timeline.add(narration_track, 2000, :narration(Narration { script: "", length: 3000 }))
  }

  tab = open_with(made)
  tab.click("Mute Track 2")
  tab.click("Download audio")
  expect becomes_true(5s, () => tab.downloads().size == 1)
  body = tab.downloads()[0].body
  expect body.size == 44 + seconds * 176_400 and body.le32(40) == u32(seconds * 176_400)
  expect tab.is_visible("of 0:06.0")
  tab.click("Listening guide")
  expect tab.has_text(css("article"), "This piece lasts {seconds} seconds.")
}

fn save_to_file(tab: BrowserTab) -> List<u8> {
  before = tab.downloads().size
  tab.click("File")
  tab.click("Save the piece to a file")
  expect becomes_true(5s, () => tab.downloads().size > before)
  expect tab.downloads()[before].name == "Test.piece"
  tab.downloads()[before].body
}

fn open_file(tab: BrowserTab, bytes: [u8]) -> Text {
  tab.add_file("Test.piece", "application/octet-stream", bytes)
  answer_to(tab, () => {
    tab.click("File")
    tab.type("Open a saved piece", "Test.piece")
  })
}

test "a saved piece opens whole in another browser, where its trim can still be taken off" {
  set_time_limit(3m)
  tab = open_with_take()
  tab.click("Duplicate passage")
  tab.click("Duplicate passage")
  _ = open_take(tab, browsing.tone_file(777))
  choose(tab, 4)
  untrimmed = browsing.download_audio(tab)
  enter(tab, "Trim from start (seconds)", "1")
  other = open_tab("/", browser: "other")
  expect open_file(other, save_to_file(tab)).starts_with("Opened")
  other.reload()
  expect browsing.download_audio(other) == browsing.download_audio(tab)
  choose(other, 4)
  enter(other, "Trim from start (seconds)", "0")
  expect browsing.download_audio(other) == untrimmed
}

test "a piece isn't opened if its takes are cut short or altered, or there's no room for them" {
  set_time_limit(3m)
  tab = open_with_take()
  bytes = save_to_file(tab)
  tab.click("Undo")
  before = saved(tab)
  var altered = copy bytes
  altered[bytes.size - 1000] ^= 1
  for damaged in [bytes.cut(0).0.list(), bytes[..bytes.size - 3].list(), altered] {
    expect open_file(tab, damaged) == "That piece's takes are damaged, so it wasn't opened."
  }

  tab.set_storage_full(true)
  expect open_file(tab, bytes) == shelf.no_room
  expect saved(tab) == before and tab.is_enabled("Redo")
}
