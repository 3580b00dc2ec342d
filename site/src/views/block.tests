import test_tabs { css }
import ../browsing { choose, open_with }
import ../rules/helpers { empty_piece, lay }

with test_tabs

test "a clip is drawn where it plays, with each month at its pitch" {
  var piece = empty_piece()
  _ = lay(edit piece, "Air", [24, 0, none, 12], start: 5000)
  tab = open_with(piece)
  style = tab.attribute(css(".block"), "style") else ""
  expect style.contains("left: 25%") and style.contains("width: 10%")
  expect tab.attribute(css(".tones"), "d")
    == "M0.08 4h.84v6h-.84zM1.08 92h.84v6h-.84zM3.08 48h.84v6h-.84z"
  expect tab.attribute(css(".hisses"), "d") == "M2.5 4V100"
  expect tab.texts(css(".year.ticked")) == ["2024"]
}

test "a clip shows its octave and says it in its name, and keeps its shape" {
  tab = open_with(helpers.masked_piece())
  expect tab.count(css(".octave")) == 0
  shape = tab.attribute(css("#passage-2 .tones"), "d")
  choose(tab, 2)
  (choice, words) = each(("Higher", "an octave higher"), ("Lower", "an octave lower"))
  tab.type("Octave", choice)
  expect tab.name_of(css("#passage-2")) == "Sea, {words}: January to April 2024, at 0:00.0"
  expect tab.name_of(css("#passage-1")) == "Air: January to April 2024, at 0:00.0"
  expect tab.texts(css("#passage-2 .octave")) == [choice] and tab.count(css(".octave")) == 1
  expect tab.attribute(css("#passage-2 .tones"), "d") == shape
}

test "years are labeled only as often as there's room for" {
  var piece = empty_piece()
  id = lay(edit piece, "Air", List.filled(60, none))
  content = piece.timeline.get(id)?.content else panic("it was just laid")
  piece.timeline.set_content(id, content.stretched(0))
  tab = open_with(piece)
  expect tab.texts(css(".year")) == ["2024", "2026", "2028"]
  tab.click("Zoom in")
  expect tab.texts(css(".year")) == ["2024", "2025", "2026", "2027", "2028"]
}

test "a take is drawn across its own part of the gap, and named as recorded" {
  set_time_limit(2m)
  tab = browsing.open_with_take()
  browsing.enter(tab, "Lasts (seconds)", "8.46")
  expect tab.name_of(css("#passage-1")) == "Narration, recorded: Here are the visitors., at 0:00.0"
  (block, wave) = (tab.bounding_box(css("#passage-1")), tab.bounding_box(css(".waveform path")))
  expect (wave.x - block.x).abs() < 1.0 and (wave.width - block.width / 2.0).abs() < 1.0
  expect wave.height > 25.0 and wave.y + wave.height < block.y + block.height
  tab.click("Remove the take")
  expect tab.name_of(css("#passage-1")) == "Narration: Here are the visitors., at 0:00.0"
  expect tab.count(css(".waveform")) == 0
}
