import test_tabs { css, open_tab }
import ../browsing { FakeSpeaker }
import ../state/speaker { Speaker }

with test_tabs, Speaker = FakeSpeaker {}

const table = "Month\tAir\tSea\n2024-01\t41,200\t0\n2024-02\t\t0\n2024-03\t39,000\t7"

test "a pasted table is previewed, and starts a piece that outlasts a reload" {
  tab = open_tab("/")
  tab.click("Paste figures")
  tab.type("Your table", table)
  expect tab.texts(css("dialog td")) == [
    "Air", "Jan 2024 to Mar 2024", "39,000 to 41,200", "1", "0",
    "Sea", "Jan 2024 to Mar 2024", "0 to 7", "0", "2",
  ]
  tab.click("Start a new piece")
  tab.reload()
  expect tab.texts(css(".block-title")) == ["Air", "Sea"]
}

test "starting over can be undone and redone" {
  tab = open_tab("/")
  tab.click("Paste figures")
  tab.type("Your table", table)
  tab.click("Start a new piece")
  tab.click("Undo")
  expect tab.count(css(".block-title")) == 5 and tab.is_disabled("Undo")
  tab.click("Redo")
  expect tab.count(css(".block-title")) == 2
}

test "a bad table says why, and is still there after the dialog has been closed" {
  tab = open_tab("/")
  tab.click("Paste figures")
  tab.type("Your table", "2024-01,12\nSpring,5")
  expect tab.has_text(css("dialog .alert"), "“Spring” isn't a month")
    and tab.is_disabled("Add to this piece")
  tab.press("escape")
  tab.click("Paste figures")
  expect tab.value("Your table") == "2024-01,12\nSpring,5"
}

test "a dropped file is read, and the preview warns of an update" {
  tab = open_tab("/")
  tab.add_file("yachts.csv", "text/csv", "Month,Yacht arrivals\n2024-01,4000".bytes)
  tab.click("Paste figures")
  tab.drop_files("Your table", ["yachts.csv"])
  expect tab.is_visible("Yacht arrivals (updates the one you have)")
  tab.click("Add to this piece")
  expect tab.count(css(".block-title")) == 5
}

test "figures that are added to a piece are where the playhead goes" {
  tab = open_tab("/")
  tab.click("Paste figures")
  tab.type("Your table", table)
  tab.click("Add to this piece")
  expect tab.texts(css(".subject")) == ["Air, January 2024"]
    and tab.texts(css(".lit")) == ["41,200"]
}
