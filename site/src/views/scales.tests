import test_tabs { BrowserTab, css, in_row }
import ../browsing {
  FakeSpeaker, answer_to, choose, download_audio, enter, layout, open_on, open_with, saved,
}
import ../rules/helpers { air_and_sea, channel, cruise, share_at, yachts }
import ../rules/pitch
import ../rules/sample
import ../rules/score { Note }
import ../state/speaker { Speaker }

with test_tabs, Speaker = FakeSpeaker {}

fn open_scales() -> BrowserTab {
  tab = open_with(air_and_sea(air: [12, 18], sea: [6, 8], start: 4000))
  tab.click("Scales")
  tab
}

test "a scale's settings change its key, and the pitch of the month that's lit" {
  tab = open_scales()
  expect tab.texts(css(".key"))
    == ["0 is C4, and 24 is C6. One step is about 1. It plays Air and Sea."]
  tab.type("Covers", "Lowest to highest")
  tab.type("Tuning", "Pentatonic")
  tab.type("Width", "1 octave")
  tab.type("Register", "Low")
  expect tab.texts(css(".key"))
    == ["6 is C4, and 18 is C5. One step is about 2.4. It plays Air and Sea."]
  expect tab.texts(css(".pitch")) == ["G4"]
}

test "a scale can't be turned upside down" {
  tab = open_scales()
  enter(tab, "Bottom figure", "30")
  expect tab.is_visible("The top figure has to be above the bottom one.")
    and tab.value("Bottom figure") == "0"
}

test "a clip gets a scale of its own, which can go once it's unused" {
  tab = open_scales()
  choose(tab, 2)
  tab.click("Give it its own scale")
  tab.click("Scales")
  expect tab.texts(css(".key"))[1] == "6 is C4, and 8 is C6. One step is about 0.084. It plays Sea."
  tab.click("Passage")
  tab.type("Scale", "Shared")
  tab.click("Scales")
  tab.click("Remove scale")
  expect tab.count(css(".scale")) == 1
}

test "a scale's menu changes only that scale, and a second close-up gets a name of its own" {
  tab = open_on(sample.piece(), yachts)
  tab.click("Give it its own scale")
  tab.click("Scales")
  tab.press_in(in_row("Yacht arrivals close-up", "Width"), "down")
  expect tab.texts(css(".key b"))
    == ["0 is C4, and 100,000 is C6.", "200 is F♯3, and 5,200 is F♯6."]
  tab.click("Passage")
  tab.click("Give it its own scale")
  expect saved(tab).scales.map(scale => scale.name)
    == ["Visitors", "Yacht arrivals close-up", "Yacht arrivals close-up 3"]
}

test "a scale's key names its notes in each octave that it's played in" {
  tab = open_scales()
  choose(tab, 1)
  tab.type("Octave", "Higher")
  tab.click("Scales")
  higher = "0 is C5, and 24 is C7, when played an octave higher."
  rest = "One step is about 1. It plays Air and Sea."
  expect tab.texts(css(".key")) == ["0 is C4, and 24 is C6. {higher} {rest}"]
  choose(tab, 2)
  tab.type("Octave", "Higher")
  tab.click("Scales")
  expect tab.texts(css(".key")) == ["{higher} {rest}"]
}

fn notes_on(tab: BrowserTab, scale: Int) -> List<Note> {
  score.notes(saved(tab)).filter(note => note.scale == scale)
}

// The reference notes and the Septembers of the second scale, as in "7,100 C5".
fn landmarks(tab: BrowserTab) -> List<Text> {
  notes_on(tab, 2)
    .filter(note => note.subject == :reference or note.month() == 2023 * 12 + 8)
    .map(note => "{naming.amount(note)} {pitch.name(note.pitch() else 0)}")
}

test "a clip that has moved is taught in its octave, and goes back with its copy and its notes" {
  set_time_limit(4m)
  tab = open_on(sample.piece(), cruise)
  tab.click("Give it its own scale")
  tab.type("Octave", "Higher")
  tab.click(css("[role=tab]", showing: "Checks"))
  expect tab.has_text(css("#checks"), "no reference notes come first")
  tab.click("Put reference notes first")
  expect not tab.has_text(css("#checks"), "no reference notes come first")
  expect landmarks(tab) == ["7,100 C5", "52,500 C6", "97,900 C7", "7,100 C5"]

  audio = download_audio(tab)
  tab.press_in("Playhead", "home")
  for _ in 0..5 { tab.press("pagedown") }
  for at, (name, hertz) in [("C5", 523.25), ("C6", 1046.5), ("C7", 2093.0)] {
    start = 30_700 + at * 800
    expect tab.texts(css(".pitch")) == [name]
    expect share_at(channel(audio, 0, start + 100, start + 300), hertz) > 0.5
    tab.press("right")
  }

  tab.press_in(css("#passage-{cruise}"), "d")
  tab.click("Scales")
  tab.press_in("Put all of Cruise passengers close-up at Usual", "enter")
  expect landmarks(tab) == ["7,100 C4", "52,500 C5", "97,900 C6", "7,100 C4", "7,100 C4"]
  tab.click("Undo")
  tab.reload()
  expect landmarks(tab) == ["7,100 C5", "52,500 C6", "97,900 C7", "7,100 C5", "7,100 C5"]
  expect tab.texts(css(".octave")) == ["Higher", "Higher", "Higher"]
}

test "a clip can't leave its shared scale's octave, but the whole scale can, and can come back" {
  set_time_limit(4m)
  tab = open_with(sample.piece())
  (audio, places, notes) = (download_audio(tab), layout(tab), notes_on(tab, 1))
  choose(tab, cruise)
  expect answer_to(tab, () => tab.type("Octave", "Lower"))
    .contains("To move the whole scale, open Scales")
  tab.click("Scales")
  expect tab.texts(css(".scale [aria-pressed=true]")) == ["Usual"]
  tab.click("Put all of Visitors at Lower")
  expect tab.texts(css(".scale [aria-pressed=true]")) == ["Lower"] and layout(tab) == places
  lowered = notes_on(tab, 1).map(note => note.pitch())
  expect lowered[..3].map(cents => pitch.name(cents else 0)) == ["C3", "C4", "C5"]
  expect lowered == notes.map(note => pitch.Cents.of((try note.pitch()) - 1200))
  tab.click("Put all of Visitors at Usual")
  expect download_audio(tab) == audio
}

test "a scale that's in two octaves shows neither as its own" {
  tab = open_scales()
  choose(tab, 1)
  tab.type("Octave", "Higher")
  tab.click("Scales")
  expect tab.texts(css(".scale [aria-pressed=false]")) == ["Lower", "Usual", "Higher"]
}
