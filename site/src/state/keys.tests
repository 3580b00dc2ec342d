import test_tabs { BrowserTab, css }
import ../browsing { FakeSpeaker, layout, open_with }
import ../rules/helpers { empty_piece, lay }
import ./speaker { Speaker }

with test_tabs, Speaker = FakeSpeaker {}

const air = "Air: January to March 2024, at 0:00.0"

fn open_air() -> BrowserTab {
  var piece = empty_piece()
  _ = lay(edit piece, "Air", [12, 0, 24])
  open_with(piece)
}

test "Space plays and pauses, but still presses a button and types in a field" {
  tab = open_air()
  tab.press("space")
  expect tab.is_visible("Pause")
  tab.press_in(air, "space")
  expect tab.is_visible("Play")
  tab.press_in("Add track", "space")
  tab.press_in("Title of the piece", "space")
  expect tab.is_visible("Play") and tab.count(css(".track-head")) == 3
}

test "a clip is split, deleted and brought back by keys alone" {
  tab = open_air()
  tab.press_in("Playhead", "right")
  tab.press("s")
  tab.press("delete")
  expect layout(tab) == [(1, 0, 500)]
  tab.press("ctrl+z")
  expect layout(tab) == [(1, 0, 500), (1, 500, 1500)]
}

test "Delete in the figures clears a month, and leaves the chosen clip alone" {
  tab = open_air()
  tab.press_in(air, "enter")
  tab.click(css(".figure", text: "24"))
  tab.press("delete")
  expect tab.texts(css(".figure"))[2] == "missing" and tab.is_visible(air)
}

test "the help lists the keys" {
  tab = open_air()
  tab.press("?")
  expect tab.has_text(css("dialog"), "Split the clip")
}
