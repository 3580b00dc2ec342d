import json
import test_tabs { BrowserTab, css, in_row }
import ../browsing { FakeSpeaker, choose, open_on, open_with, saved }
import ../rules/clip { Clip }
import ../rules/edits
import ../rules/helpers {
  content_of, cruise, empty_piece, january, lay, long_stay_over, short_stay_over, yachts,
}
import ../rules/naming
import ../rules/passage { Passage }
import ../rules/piece { Piece }
import ../rules/sample
import ../rules/scale { Scale }
import ./speaker { Speaker }

with test_tabs, Speaker = FakeSpeaker {}

fn press_each(tab: BrowserTab, target: Str, keys: Str) {
  tab.focus(target)
  for key in keys.words() { tab.press(key) }
}

fn passage_of(tab: BrowserTab, id: Int) -> Passage {
  saved(tab).timeline.get(id) else panic("there's no passage {id}")
}

// Each passage's id, track and start.
fn starts(tab: BrowserTab) -> List<(Int, Int, Int)> {
  saved(tab).timeline.in_order().map(passage => (passage.id, passage.track, Int(passage.start)))
}

test "typing a month in a closed menu keeps nothing of the months on the way" {
  tab = open_on(sample.piece(), cruise)
  press_each(tab, "To", "shift+j u n space 2 0 2 3")
  expect naming.detail(passage_of(tab, cruise).content) == "January to June 2023"
  expect passage_of(tab, yachts).start == 39_460
}

test "arrowing through the series and back leaves a clip whole" {
  tab = open_on(sample.piece(), long_stay_over)
  press_each(tab, "Series", "down down up up")
  expect naming.detail(passage_of(tab, long_stay_over).content) == "January 2019 to December 2023"
}

test "arrowing across a track moves nothing that's on it" {
  tab = open_with(sample.piece())
  tab.click("Add track")
  choose(tab, short_stay_over)
  press_each(tab, each(css("#passage-{short_stay_over}"), "Track"), "down down")
  moved = passage_of(tab, short_stay_over)
  expect (moved.track, moved.start) == (3, 30_700)
  for other in sample.piece().timeline.passages {
    expect other.id == moved.id or passage_of(tab, other.id) == other
  }
}

test "a run that's under way is saved, and outlasts a reload" {
  tab = open_on(sample.piece(), cruise)
  places = starts(tab)
  press_each(tab, "From", "up up up")
  tab.reload()
  expect tab.name_of(css("#passage-{cruise}"))
    == "Cruise passengers: October 2022 to December 2023, at 0:30.7"
  expect starts(tab) == places
}

test "each Left or Right is an edit by itself, so a neighbor that it has pushed stays pushed" {
  set_time_limit(2m)
  tab = open_with(sample.piece())
  press_each(tab, css("#passage-{long_stay_over}"), "right ".repeat(45) + "left ".repeat(45))
  expect passage_of(tab, long_stay_over).start == 12_300
  expect passage_of(tab, short_stay_over).start == 31_200
  tab.click("Undo")
  expect passage_of(tab, long_stay_over).start == 12_400
}

// Air is passage 1, and nearly any choice for it trims it, pushes another clip or is refused. It
// can't join the second scale, or push the clip that ends the third track.
fn hemmed_in() -> Piece {
  var piece = empty_piece()
  for _ in 0..2 { edits.add_track(edit piece) }
  piece.scales.push(Scale { ..piece.scales[0], id: 2, name: "Taken" })
  piece.scales.push(Scale { ..piece.scales[0], id: 3, name: "Spare" })
  _ = lay(edit piece, "Air", [2, 5, 9, 12, 15])
  piece.timeline.set_content(1, :clip(Clip {
    series: 1,
    scale: 1,
    first: january + 1,
    last: january + 3,
    pace: 500,
  }))

  _ = lay(edit piece, "Sea", [3, 4], track: 2)
  _ = lay(edit piece, "Yachts", [7], start: 1500)
  late = lay(edit piece, "Late", List.filled(300, some(8)), track: 3)
  piece.timeline.set_content(late, content_of(piece, late).stretched(600_000).on_scale(2))
  edits.set_octave(edit piece, late, :higher)
  piece
}

// What a step makes of the piece, which one Undo then has to put back.
fn after(tab: BrowserTab, step: fn()) -> Piece {
  step()
  changed = saved(tab)
  if changed != hemmed_in() { tab.click("Undo") }
  expect saved(tab) == hemmed_in() and tab.is_disabled("Undo")
  tab.focus("Playhead")
  changed
}

// Where these keys lead in a list of options.
fn arrival(keys: Str, options: List<Text>, start: Text) -> Text {
  var at = options.find(start) else panic("it isn't an option")
  for key in keys.words() {
    at = match key {
      "up" => max(0, at - 1)
      "down" => min(at + 1, options.size - 1)
      "home" => 0
      else => options.size - 1
    }
  }

  options[at]
}

const arrow_runs: List<Text> = [
  "down down", "down up", "up up down", "down down down", "down down down up up up",
  "down down down down up", "up up up down down down down",
]

const tracks: List<Text> = ["Track 1", "Track 2", "Track 3", "Track 4"]
const months: List<Text> = ["Jan 2024", "Feb 2024", "Mar 2024", "Apr 2024", "May 2024"]

test "a run of presses in a menu leaves the piece as choosing its last value directly does" {
  set_time_limit(4m)
  (panel, label, options, start): (Str, Str, List<Text>, Text) = each(
    ("Passage", "Series", ["Air", "Sea", "Yachts", "Late"], "Air"),
    ("Passage", "From", months, "Feb 2024"),
    ("Passage", "To", months, "Apr 2024"),
    ("Passage", "Octave", ["Lower", "Usual", "Higher"], "Usual"),
    ("Passage", "Track", tracks, "Track 1"),
    ("Passage", "Scale", ["Shared", "Taken", "Spare"], "Shared"),
    (
      "Scales",
      "Covers",
      ["Lowest to highest", "From zero", "Figures I choose"],
      "Figures I choose",
    ),
    ("Scales", "Tuning", ["Pentatonic", "Major", "Semitones", "Smooth"], "Semitones"),
    ("Scales", "Width", ["1 octave", "2 octaves", "3 octaves", "4 octaves"], "2 octaves"),
    ("Scales", "Register", ["Low", "Middle", "High"], "Middle"),
  )

  tab = open_on(hemmed_in(), 1)
  tab.click(panel)
  menu = if panel == "Scales" { in_row("Shared", label) } else { Text(label) }
  for keys in arrow_runs + ["end home", "home end", "home down end up"] {
    direct = after(tab, () => tab.type(menu, arrival(keys, options, start)))
    expect after(tab, () => press_each(tab, menu, keys)) == direct
  }
}

test "a run of Up and Down on a passage leaves the piece as choosing its last track does" {
  set_time_limit(4m)
  tab = open_on(hemmed_in(), 1)
  for keys in arrow_runs {
    direct = after(tab, () => tab.type("Track", arrival(keys, tracks, "Track 1")))
    expect after(tab, () => press_each(tab, css("#passage-1"), keys)) == direct
  }
}

fn months_of_air(tab: BrowserTab) -> Text { naming.detail(passage_of(tab, 1).content) }

test "a run in a menu ends when the focus leaves, and a choice by pointer is never part of one" {
  tab = open_on(hemmed_in(), 1)
  if each(true, false) {
    press_each(tab, "To", "home tab shift+tab end")
  } else {
    press_each(tab, "To", "up")
    tab.type("To", "Jan 2024")
    tab.type("To", "May 2024")
  }

  expect months_of_air(tab) == "January to May 2024"
  tab.click("Undo")
  expect months_of_air(tab) == "January 2024"
}

test "a run on a passage ends when the focus leaves, or at another edit" {
  tab = open_on(hemmed_in(), 1)
  (keys, start) = each(("down tab shift+tab up", 0), ("down right up", 100))
  press_each(tab, css("#passage-1"), keys)
  expect (passage_of(tab, 1).track, passage_of(tab, 1).start) == (1, start)
  expect passage_of(tab, 2).start == start + 1500
}

test "Undo takes back a run that's under way, and one that comes to nothing leaves Redo alone" {
  tab = open_on(hemmed_in(), 1)
  press_each(tab, "To", "up up")
  expect tab.is_enabled("Undo")
  tab.press("ctrl+z")
  expect saved(tab) == hemmed_in()
  tab.press("down")
  expect months_of_air(tab) == "February to May 2024" and tab.is_disabled("Redo")
  tab.press("up")
  expect tab.is_disabled("Undo")
  tab.click("Redo")
  expect months_of_air(tab) == "February 2024"
}

test "after a refusal, a menu shows what's true" {
  tab = open_on(hemmed_in(), 1)
  press_each(tab, "Scale", "end up")
  expect tab.value("Scale") == "1" and saved(tab) == hemmed_in()
  expect tab.has_text(css(".toast"), "Nothing was changed")
}

test "a run never takes back another tab's work" {
  tab = open_on(hemmed_in(), 1)
  press_each(tab, "To", "up")
  tab.store(:local, "piece", json.encode(Piece { ..saved(tab), title: "Theirs" }))
  tab.press("up")
  expect saved(tab).title == "Theirs" and months_of_air(tab) == "February 2024"
  tab.click("Undo")
  expect saved(tab).title == "Theirs" and tab.is_disabled("Undo")
}

test "only the very next press goes on from a choice that was refused" {
  (keys, scale) = each(("down down", "3"), ("down x down", "1"))
  tab = open_on(hemmed_in(), 1)
  press_each(tab, "Scale", keys)
  expect tab.value("Scale") == scale
}

test "Up and Down choose narration, and leave it on its own track" {
  tab = open_with(sample.piece())
  press_each(tab, css("#passage-1"), each("up", "down"))
  expect tab.is_visible("Script") and saved(tab) == sample.piece() and tab.is_disabled("Undo")
}
