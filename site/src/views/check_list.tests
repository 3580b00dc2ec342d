import test_tabs { BrowserTab, css, open_tab, wait }
import ../browsing { FakeSpeaker, open_with, played }
import ../rules/edits
import ../rules/helpers { empty_piece, lay }
import ../rules/pitch { Octave }
import ../rules/scale { Span }
import ../state/speaker { Speaker }

with test_tabs, Speaker = FakeSpeaker {}

test "the score and the flags follow the threshold, and the lost change can be heard" {
  var piece = empty_piece()
  _ = lay(edit piece, "Air", [10, 10.4, 2, 2.4, 2.4, 20])
  tab = open_with(piece)
  expect tab.texts(css(".score b")) == ["2 of 4"]
  expect tab.attribute(css(".flags"), "d") == "M3.5 73v0M4.5 73v0"
  tab.click("Listen at 0:01")
  wait(2s)
  expect played() == [(:tone(6200), 0), (:tone(6200), 500)]
  tab.type("Changes that matter", "Every change")
  expect tab.texts(css(".score b")) == ["2 of 5"]
  tab.type("Changes that matter", "25% or more")
  expect tab.texts(css(".score b")) == ["2 of 2"] and tab.attribute(css(".flags"), "d") == ""
}

test "the sample is mended in three clicks" {
  tab = open_tab("/")
  expect tab.texts(css("[role=tab] .badge")) == ["2"]
  tab.double_click("Play them in turn")
  expect tab.texts(css("#checks h4")) == ["Yacht arrivals: 15 changes can't be heard"]
  tab.click("Give it its own scale")
  tab.click("Put reference notes first")
  expect tab.is_visible("The checks found nothing to mend.")
    and tab.count(css("[role=tab] .badge")) == 0
}

test "a small step that the radio loses is heard on headphones" {
  var piece = empty_piece()
  piece.scales[0].tuning = :smooth
  _ = lay(edit piece, "Air", [1, 1.5])
  tab = open_with(piece)
  expect tab.texts(css(".score b")) == ["0 of 1"]
  tab.type("Heard on", "Headphones")
  expect tab.texts(css(".score b")) == ["1 of 1"]
}

test "a slow climb is in the tally and the dots, and has a remedy that works" {
  var piece = empty_piece()
  _ = lay(edit piece, "Air", [1, 1.06, 1.12, 1.19, 1.26, 3])
  tab = open_with(piece)
  expect tab.texts(css(".score b")) == ["1 of 4"]
  expect tab.attribute(css(".flags"), "d") == "M2.5 77v0M3.5 77v0M4.5 77v0"
  tab.click("Give it its own scale")
  expect tab.texts(css(".score b")) == ["1 of 1"] and tab.attribute(css(".flags"), "d") == ""
}

test "the keyboard opens a list of every flattened change, and the guide names their months" {
  var piece = empty_piece()
  piece.scales[0].range = :fixed(Span { low: 0, high: 24_000 })
  _ = lay(edit piece, "Air", [1000, 1300, 5000, 5000, 600, 900, 9000, 2000, 2400])
  tab = open_with(piece)
  tab.press_in("Changes that matter", "tab")
  tab.press(each("space", "enter"))
  tab.press("tab")
  expect tab.is_focused("Changes in Air that can't be heard") and tab.is_visible("Play")
  expect tab.texts(css("#checks ol li")) == [
    "1,000 in January 2024 to 1,300 in February 2024",
    "600 in May 2024 to 900 in June 2024",
    "2,000 in August 2024 to 2,400 in September 2024",
  ]
  tab.click("Listening guide")
  expect tab.has_text(
    css("article"),
    "The largest goes from 2,000 in August 2024 to 2,400 in September 2024, on the same note. "
      + "The flattened months are February 2024, June 2024 and September 2024.",
  )
}

test "reference notes aren't offered if they would mislead, or make the piece too long" {
  var piece = empty_piece()
  _ = lay(edit piece, "Air", [1, 5])
  (octave, start, is_offered): (Octave, Size, Bool) =
    each((:usual, 596_600, true), (:higher, 1000, false), (:usual, 596_601, false))
  edits.set_octave(edit piece, lay(edit piece, "Sea", [6, 9], start: start), octave)
  tab = open_with(piece)
  expect tab.texts(css("#checks h4")) == ["Air: no reference notes come first"]
  expect tab.is_visible("Put reference notes first") == is_offered
}
