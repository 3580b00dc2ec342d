import test_tabs { BrowserTab, css }
import ../browsing { FakeSpeaker, enter, open_with }
import ../rules/helpers { empty_piece, lay }
import ../state/speaker { Speaker }

with test_tabs, Speaker = FakeSpeaker {}

fn open_scales() -> BrowserTab {
  var piece = empty_piece()
  _ = lay(edit piece, "Air", [12, 18])
  _ = lay(edit piece, "Sea", [6, 8], start: 4000)
  tab = open_with(piece)
  tab.click("Scales")
  tab
}

test "a scale's settings change its key, and the pitch of the month that's lit" {
  tab = open_scales()
  expect tab.texts(css(".key"))
    == ["0 is C4, and 24 is C6. One step is about 1. It plays Air and Sea."]
  tab.type("Covers", "Lowest to highest")
  tab.type("Tuning", "Pentatonic")
  tab.type("Width", "1 octave")
  tab.type("Register", "Low")
  expect tab.texts(css(".key"))
    == ["6 is C4, and 18 is C5. One step is about 2.4. It plays Air and Sea."]
  expect tab.texts(css(".pitch")) == ["G4"]
}

test "a scale can't be turned upside down" {
  tab = open_scales()
  enter(tab, "Bottom figure", "30")
  expect tab.is_visible("The top figure has to be above the bottom one.")
    and tab.value("Bottom figure") == "0"
}

test "a clip gets a scale of its own, which can go once it's unused" {
  tab = open_scales()
  tab.press_in("Sea: January to February 2024, at 0:04.0", "enter")
  tab.click("Give it its own scale")
  tab.click("Scales")
  expect tab.texts(css(".key"))[1] == "6 is C4, and 8 is C6. One step is about 0.084. It plays Sea."
  tab.click("Passage")
  tab.type("Scale", "Shared")
  tab.click("Scales")
  tab.click("Remove scale")
  expect tab.count(css(".scale")) == 1
}

test "a scale's key names its notes in each octave that it's played in" {
  tab = open_scales()
  tab.press_in(css("#passage-1"), "enter")
  tab.type("Octave", "Higher")
  tab.click("Scales")
  higher = "0 is C5, and 24 is C7, when played an octave higher."
  rest = "One step is about 1. It plays Air and Sea."
  expect tab.texts(css(".key")) == ["0 is C4, and 24 is C6. {higher} {rest}"]
  tab.press_in(css("#passage-2"), "enter")
  tab.type("Octave", "Higher")
  tab.click("Scales")
  expect tab.texts(css(".key")) == ["{higher} {rest}"]
}
