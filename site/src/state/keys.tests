import test_tabs { BrowserTab, css }
import ../browsing { FakeSpeaker, choose, layout, open_with, saved }
import ../rules/edits
import ../rules/helpers { air_alone, air_and_sea }
import ../rules/passage { Narration }
import ../rules/piece { Piece }
import ./speaker { Speaker }

with test_tabs, Speaker = FakeSpeaker {}

const air = "Air: January to March 2024, at 0:00.0"

test "Space plays and pauses, but still presses a button and types in a field" {
  tab = open_with(air_alone([12, 0, 24]))
  tab.press("space")
  expect tab.is_visible("Pause")
  tab.press_in(air, "space")
  expect tab.is_visible("Play")
  tab.press_in("Add track", "space")
  tab.press_in("Title of the piece", "space")
  expect tab.is_visible("Play") and tab.count(css(".track-head")) == 3
}

test "a clip is split, deleted and brought back by keys alone" {
  tab = open_with(air_alone([12, 0, 24]))
  tab.press_in("Playhead", "right")
  tab.press("s")
  tab.press("delete")
  expect layout(tab) == [(1, 0, 500)]
  tab.press("ctrl+z")
  expect layout(tab) == [(1, 0, 500), (1, 500, 1500)]
}

test "Delete in the figures clears a month, and leaves the chosen clip alone" {
  tab = open_with(air_alone([12, 0, 24]))
  choose(tab, 1)
  tab.click(css(".figure", text: "24"))
  tab.press("delete")
  expect tab.texts(css(".figure"))[2] == "missing" and tab.is_visible(air)
}

test "the help lists the keys" {
  tab = open_with(air_alone([12, 0, 24]))
  tab.press("?")
  expect tab.has_text(css("dialog"), "Split the clip")
}

const sea = "Sea: January to March 2024, at 0:00.0"

// Air is chosen, and Sea has the focus.
fn tab_from_air_to_sea() -> BrowserTab {
  tab = open_with(air_and_sea(air: [12, 0, 24], sea: [3, 4, 5], track: 2))
  tab.click(air)
  tab.press("tab")
  expect tab.is_focused(sea)
  tab
}

test "Delete takes the passage that Tab has reached, and a second press takes no other" {
  tab = tab_from_air_to_sea()
  for _ in 0..2 {
    tab.press("delete")
    expect tab.texts(css(".block-title")) == ["Air"]
  }
}

test "D copies the passage that Tab has reached" {
  tab = tab_from_air_to_sea()
  tab.press("d")
  expect tab.texts(css(".block-title")) == ["Air", "Sea", "Sea"]
}

test "the buttons act on the chosen passage, wherever Tab has been" {
  (button, left) = each(("Delete passage", "Sea"), ("Duplicate passage", "Air, Air, Sea"))
  tab = tab_from_air_to_sea()
  tab.click(button)
  expect tab.texts(css(".block-title")).join(", ") == left
}

// Sea differs from Air in its track and its scale, and the playhead can split either.
fn unlike_passages() -> Piece {
  var piece = air_and_sea(air: [12, 0, 24], sea: [3, 4, 5], track: 2)
  _ = edits.give_own_scale(edit piece, 2)
  _ = piece.timeline.insert_narration(1500, Narration { script: "", length: 500 })
  piece
}

// What a key makes of the piece, which is then put back.
fn after_key(tab: BrowserTab, key: Str, chosen: Int, focused: Int) -> Piece {
  tab.press_in("Playhead", "home")
  tab.press("right")
  choose(tab, chosen)
  tab.press_in(css("#passage-{focused}"), key)
  changed = saved(tab)
  tab.click("Undo")
  changed
}

test "what a key does on a passage doesn't depend on which was chosen before" {
  set_time_limit(3m)
  key = each((in_timeline + [mac_delete]).map(command => command.keys) + ["right", "shift+right"])
  tab = open_with(unlike_passages())
  for (chosen, focused) in [(1, 2), (2, 1), (2, 3)] {
    expected = after_key(tab, key, focused, focused)
    expect expected != unlike_passages() and after_key(tab, key, chosen, focused) == expected
  }
}
