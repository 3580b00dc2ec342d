// Passages that are put an octave higher or lower on the page, and the changes that this rules out.
import test_tabs { BrowserTab, css, open_tab, wait }
import ../browsing {
  FakeSpeaker, answer_to, choose, download_audio, enter, layout, open_on, open_with, played, saved,
}
import ../rules/edits
import ../rules/helpers {
  channel, content_of, empty_piece, lay, masked_piece, sea_higher, share_at, tune,
}
import ../state/speaker { Speaker }

with test_tabs, Speaker = FakeSpeaker {}

fn is_masked(tab: BrowserTab) -> Bool {
  tab.click(css("[role=tab]", showing: "Checks"))
  tab.has_text(css("#checks"), "Sea and Air mask each other")
}

test "a clip that's put higher by keyboard is played, scrubbed, named and downloaded so" {
  set_time_limit(2m)
  tab = open_on(masked_piece(), 2)
  expect tab.value("Octave") == "usual"
  tab.press_in("Octave", "down")
  expect tab.value("Octave") == "higher" and tab.is_focused("Octave")
  expect layout(tab) == [(1, 0, 2000), (2, 0, 2000)]
  tab.click("Play")
  wait(3s)
  expect played().map(((sound, _)) => sound) == [
    :tone(7300), :tone(6000), :tone(7900), :tone(6600), :tone(9200), :hiss, :tone(9600),
    :tone(7200),
  ]
  tab.press_in("Playhead", "home")
  expect played()[8..] == [(:tone(6000), 0), (:tone(7300), 0)]
  expect tab.texts(css(".pitch")) == ["C4", "C♯5"]
  tab.click("Mute Track 1")
  audio = download_audio(tab)
  expect audio.size == 2 * 176_400
  for at, hertz in [554.37, 783.99, 1661.22, 2093.0] {
    expect share_at(channel(audio, 0, at * 500, at * 500 + 400), hertz) > 0.5
  }
}

test "an octave is one step of Undo, is kept and saved, and can be put back" {
  set_time_limit(2m)
  tab = open_on(masked_piece(), 2)
  at_first = download_audio(tab)
  tab.type("Octave", "Higher")
  expect not is_masked(tab)
  tab.click("Undo")
  expect is_masked(tab) and tab.is_disabled("Undo")
  tab.click("Redo")
  expect not is_masked(tab)
  tab.reload()
  tab.click("File")
  tab.click("Save the piece to a file")

  other = open_tab("/", browser: "other")
  other.add_file("Test.json", "application/json", tab.downloads()[1].body)
  other.click("File")
  _ = answer_to(other, () => other.type("Open a saved piece", "Test.json"))
  for either in [tab, other] {
    choose(either, 2)
    expect either.value("Octave") == "higher" and download_audio(either) != at_first
    either.type("Octave", "Usual")
    expect download_audio(either) == at_first
  }
}

test "the parts of a clip that's split, stretched and copied on the page keep its octave" {
  tab = open_on(masked_piece(sea: :higher), 2)
  for key in ["home", "right", "right"] { tab.press_in("Playhead", key) }
  tab.click("Split clip")
  enter(tab, "Lasts (seconds)", "2")
  tab.click("Duplicate passage")
  expect tune(saved(tab), 2) == "C♯5 G5 G♯6 C7 G♯6 C7" and tab.count(css(".octave")) == 3
}

test "an octave that would mislead on a shared scale is refused, until the clip has its own" {
  var shared = masked_piece()
  shared.timeline.set_content(2, content_of(shared, 2).on_scale(1))
  tab = open_on(shared, 2)
  expect answer_to(tab, () => tab.type("Octave", "Higher"))
    == "Nothing was changed, since 1,000 (Sea, January 2024) would sound higher than 6,000 (Air, "
      + "February 2024) on the scale “Planes”. To move the whole scale, open Scales and put all of "
      + "its passages in one octave. To move one clip alone, give it its own scale."
  expect tab.value("Octave") == "usual" and saved(tab) == shared and tab.is_disabled("Undo")
  tab.click("Give it its own scale")
  tab.type("Octave", "Higher")
  expect tune(saved(tab), 2) == "C5 F♯5 G♯6 C7"
}

test "narration has no octave to set" {
  tab = open_on(masked_piece(), 2)
  expect tab.is_visible("Octave")
  tab.click("Add narration")
  expect tab.is_visible("Starts at (seconds)") and not tab.is_visible("Octave")
}

test "reference notes start in their clips' octave, which the page and the guide say" {
  tab = open_on(masked_piece(sea: :higher), 2)
  tab.click("Add reference notes")
  expect tab.value("Octave") == "higher" and tune(saved(tab), 2).starts_with("C5 C6 C7 C♯5")
  expect tab.name_of(css(".reference"))
    == "Reference notes, an octave higher: 0, then 12,000, then 24,000, at 0:00.0"
  expect tab.texts(css(".reference .octave")) == ["Higher"]
  tab.click("Listening guide")
  expect tab.has_text(
    css("article"),
    "then 24,000, on a ringing steel pan, played an octave higher,",
  )
}

test "reference notes can be put in another octave, unless they would mislead" {
  tab = open_on(masked_piece(), 2)
  tab.click("Add reference notes")
  expect answer_to(tab, () => tab.type("Octave", "Lower")).starts_with("Nothing was changed")
  for _ in 0..2 { tab.click("Drop the last note") }
  tab.press_in("Octave", "up")
  expect tune(saved(tab), 2) == "C3 C♯4 G4 G♯5 C6"
}

test "a paste that would give a larger figure a lower pitch is refused, and its text is kept" {
  tab = open_with(sea_higher([1, 5], [6, 9]))
  before = saved(tab)
  tab.click("Paste figures")
  tab.type("Your table", "Month,Air\n2024-01,1\n2024-02,7")
  expect answer_to(tab, () => tab.click("Add to this piece"))
    == "Nothing was changed, since 6 (Sea, January 2024) would sound higher than 7 (Air, February "
      + "2024) on the scale “Shared”. To move the whole scale, open Scales and put all of its "
      + "passages in one octave. To move one clip alone, give it its own scale."
  expect saved(tab) == before and tab.value("Your table") == "Month,Air\n2024-01,1\n2024-02,7"
}

test "a clip in another octave can't join a scale that it would mislead on" {
  made = masked_piece(sea: :higher)
  tab = open_on(made, 2)
  expect answer_to(tab, () => tab.type("Scale", "Planes")).starts_with("Nothing was changed")
  expect tab.value("Scale") == "2"
  expect saved(tab) == made and tab.is_disabled("Undo")
}

test "reference notes that would misteach clips in two octaves are refused" {
  tab = open_with(sea_higher([1, 5], [6, 9]))
  before = saved(tab)
  expect answer_to(tab, () => tab.click("Add reference notes")).starts_with(
    "Nothing was changed, since 9 (Sea, February 2024) would sound higher than 12 (Reference note)"
  )
  expect saved(tab) == before and tab.is_disabled("Undo")
}

test "a removal that would retune a scale into misleading is refused, and isn't called done" {
  var made = empty_piece()
  made.scales[0].range = :fitted
  _ = lay(edit made, "Air", [12.6, 24])
  edits.set_octave(edit made, lay(edit made, "Sea", [0.4], start: 1000), :higher)
  _ = lay(edit made, "Yachts", [0], track: 2)
  tab = open_with(made)
  remover = each("Remove Yachts", "Remove track")
  if remover == "Remove track" { tab.click("More for Track 2") }
  answer = answer_to(tab, () => tab.click(remover))
  expect answer.starts_with("Nothing was changed") and tab.count(css(".toast")) == 1
  expect saved(tab) == made
}
