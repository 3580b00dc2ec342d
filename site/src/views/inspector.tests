import test_tabs { css, wait }
import ../browsing { FakeSpeaker, enter, layout, open_on, played }
import ../rules/helpers { air_then_sea }
import ../state/speaker { Speaker }

with test_tabs, Speaker = FakeSpeaker {}

test "a clip is trimmed, stretched and placed by typing, and heard by itself" {
  tab = open_on(air_then_sea(), 1)
  tab.type("From", "Feb 2024")
  enter(tab, "Lasts (seconds)", "0.9")
  enter(tab, "Starts at (seconds)", "3.1")
  expect tab.texts(css(".tally")) == ["3 months, 300 ms each"]
  tab.click("Listen")
  wait(3s)
  expect played() == [(:tone(6000), 0), (:hiss, 300), (:tone(8400), 600)]
}

test "a time that's no number or out of reach is turned down" {
  tab = open_on(air_then_sea(), 1)
  enter(tab, "Lasts (seconds)", "soon")
  expect tab.is_visible("“soon” isn't a number.") and tab.value("Lasts (seconds)") == "2"
  enter(tab, "Starts at (seconds)", "599")
  expect tab.is_visible("That would make the piece longer than 10 minutes.")
    and tab.is_disabled("Undo")
  enter(tab, "Lasts (seconds)", "0")
  expect tab.value("Lasts (seconds)") == "0.24"
}

test "a new narration takes the focus, and its gap grows to fit the script" {
  tab = open_on(air_then_sea(), 1)
  tab.click("Add narration")
  expect tab.is_focused("Script")
  enter(tab, "Script", "word ".repeat(16))
  expect layout(tab) == [(0, 0, 6000), (1, 6000, 8000), (1, 10_000, 11_000)]
}

test "reference notes are edited one figure at a time" {
  tab = open_on(air_then_sea(), 1)
  tab.click("Add reference notes")
  tab.click("Drop the last note")
  enter(tab, "Figure for note 1", "5")
  tab.click("Add a note")
  expect tab.is_visible("Reference notes: 5, then 12, then 12, at 0:00.0")
}

test "a passage is duplicated and deleted" {
  tab = open_on(air_then_sea(), 1)
  tab.click("Duplicate passage")
  expect layout(tab) == [(1, 0, 2000), (1, 2000, 4000), (1, 4000, 5000)]
  tab.click("Delete passage")
  expect layout(tab) == [(1, 0, 2000), (1, 4000, 5000)] and not tab.is_visible("Delete passage")
}

test "a script is kept when the next click is on another passage" {
  tab = open_on(air_then_sea(), 1)
  tab.click("Add narration")
  tab.type("Script", "Here is spring.")
  tab.click(css("#passage-2"))
  expect tab.texts(css(".script")) == ["Here is spring."]
}
