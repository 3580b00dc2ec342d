import test_tabs { css, open_tab, role }
import ../browsing { answer_to, open_on, open_with, saved }
import ../rules/edits
import ../rules/helpers { empty_piece, lay, masked_piece, sea_higher }

with test_tabs

test "Undo never takes back another tab's work" {
  (one, other) = (open_tab("/"), open_tab("/"))
  one.type("Title of the piece", "Mine")
  one.press("enter")
  expect one.is_enabled("Undo")
  other.type("Title of the piece", "Theirs")
  other.press("enter")
  expect one.value("Title of the piece") == "Theirs" and one.is_disabled("Undo")
}

test "a damaged save gives the sample, and says so" {
  tab = open_tab("/")
  tab.store(:local, "piece", `{"tracks":[]}`)
  tab.reload()
  expect tab.has_text(role(:alert), "couldn't be read") and tab.count(css(".block-title")) == 5
}

test "work goes on when the browser has no room to save it" {
  tab = open_tab("/")
  tab.set_storage_full(true)
  tab.type("Title of the piece", "Mine")
  tab.press("enter")
  expect tab.has_text(css("body"), "couldn't be saved")
  expect tab.value("Title of the piece") == "Mine"
}

test "a paste that would give a larger figure a lower pitch is refused, and its text is kept" {
  tab = open_with(sea_higher([1, 5], [6, 9]))
  before = saved(tab)
  tab.click("Paste figures")
  tab.type("Your table", "Month,Air\n2024-01,1\n2024-02,7")
  expect answer_to(tab, () => tab.click("Add to this piece"))
    == "Nothing was changed, since 6 (Sea, January 2024) would sound higher than 7 (Air, February "
      + "2024) on the scale “Shared”. To move the whole scale, open Scales and put all of its "
      + "passages in one octave. To move one clip alone, give it its own scale."
  expect saved(tab) == before and tab.value("Your table") == "Month,Air\n2024-01,1\n2024-02,7"
}

test "a clip in another octave can't join a scale that it would mislead on" {
  made = masked_piece(sea: :higher)
  tab = open_on(made, 2)
  expect answer_to(tab, () => tab.type("Scale", "Planes")).starts_with("Nothing was changed")
  expect tab.value("Scale") == "2"
  expect saved(tab) == made and tab.is_disabled("Undo")
}

test "reference notes that would misteach clips in two octaves are refused" {
  tab = open_with(sea_higher([1, 5], [6, 9]))
  before = saved(tab)
  expect answer_to(tab, () => tab.click("Add reference notes")).starts_with(
    "Nothing was changed, since 9 (Sea, February 2024) would sound higher than 12 (Reference note)"
  )
  expect saved(tab) == before and tab.is_disabled("Undo")
}

test "a removal that would retune a scale into misleading is refused, and isn't called done" {
  var made = empty_piece()
  made.scales[0].range = :fitted
  _ = lay(edit made, "Air", [12.6, 24])
  edits.set_octave(edit made, lay(edit made, "Sea", [0.4], start: 1000), :higher)
  _ = lay(edit made, "Yachts", [0], track: 2)
  tab = open_with(made)
  remover = each("Remove Yachts", "Remove track")
  if remover == "Remove track" { tab.click("More for Track 2") }
  answer = answer_to(tab, () => tab.click(remover))
  expect answer.starts_with("Nothing was changed") and tab.count(css(".toast")) == 1
  expect saved(tab) == made
}
