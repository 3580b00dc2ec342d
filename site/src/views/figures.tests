import test_tabs { BrowserTab, css, open_tab, wait }
import ../browsing { FakeSpeaker, enter, open_on, open_with, played, saved }
import ../rules/figure
import ../rules/helpers { air_and_sea, empty_piece, lay, long_stay_over }
import ../rules/piece { Piece }
import ../rules/sample
import ../state/speaker { Speaker }

with test_tabs, Speaker = FakeSpeaker {}

fn sea_joins_in_march() -> Piece { air_and_sea(sea: [3, 4, 5], track: 2, start: 1000) }

test "the figures of every series that's sounding light up" {
  tab = open_with(sea_joins_in_march())
  expect tab.texts(css(".figure"))[..5] == ["12", "0", "missing", "24", ""]
  tab.click("Play")
  wait(700ms)
  expect tab.texts(css(".lit")) == ["0"]
  wait(500ms)
  expect tab.texts(css(".lit")) == ["missing", "3"]
  wait(1s)
  expect tab.texts(css(".lit")) == ["5"]
}

test "choosing a month sounds it, and moves the playhead there" {
  tab = open_with(sea_joins_in_march())
  tab.click(css(".figure", text: "24"))
  tab.press("left")
  expect played() == [(:tone(8400), 0), (:hiss, 0)]
  expect tab.texts(css(".time strong")) == ["0:01.0"] and tab.count(css(".years")) == 1
}

test "a figure can be corrected or marked missing, and a slip changes nothing" {
  tab = open_with(sea_joins_in_march())
  tab.double_click(css(".figure", text: "12"))
  tab.type(css(".years input"), "6")
  tab.press("enter")
  expect tab.texts(css(".amount")) == ["6"] and tab.texts(css(".pitch")) == ["F♯4"]
  tab.double_click(css(".figure", text: "6"))
  tab.type(css(".years input"), "1,5")
  tab.press("enter")
  expect tab.is_visible("“1,5” isn't a figure, so nothing was changed.")
  tab.press("delete")
  expect tab.texts(css(".figure"))[..4] == ["missing", "0", "missing", "24"]
}

test "a series can't take another's name, and so its updates" {
  tab = open_with(sea_joins_in_march())
  enter(tab, "Name of Air", "Sea")
  expect tab.texts(css(".chip-button")) == ["Air", "Sea"]
  expect tab.is_visible("Another series is called “Sea”.")
  enter(tab, "Name of Air", " Flights ")
  expect tab.texts(css(".chip-button")) == ["Flights", "Sea"]
}

test "removing a series takes its clips, down to an empty piece" {
  tab = open_with(sea_joins_in_march())
  tab.click("Add to timeline: Air")
  expect tab.texts(css(".block-title")) == ["Air", "Air", "Sea"]
  tab.click("Remove Air")
  expect tab.texts(css(".block-title")) == ["Sea"]
  tab.click("Remove Sea")
  expect tab.has_text(css(".empty"), "no figures yet") and tab.is_disabled("Play")
}

test "a long series scrolls to the year that's sounding" {
  var piece = empty_piece()
  _ = lay(edit piece, "Air", List.filled_by(360, at => some(figure.Thousandths.units(at * 1000))))
  tab = open_with(piece)
  tab.press_in("Playhead", "end")
  tab.press("left")
  wait(100ms)
  expect tab.texts(css(".lit")) == ["359"]
  expect tab.bounding_box(css(".lit")).overlaps(tab.bounding_box(css(".years")))
}

test "the legend plays each kind of sound" {
  tab = open_with(sea_joins_in_march())
  tab.click("A missing month is a hiss")
  tab.click("January starts with a tick")
  expect Speaker.play.calls.map(call => (call.args.cue.sound, call.args.cue.has_year_tick))
    == [(:hiss, false), (:tone(6000), true)]
}

test "each month opens for editing with its own figure" {
  var piece = empty_piece()
  _ = lay(edit piece, "Air", [1, 2, 3, 4, 5, 6, 7, 8, 9, 10, 11, 12])
  tab = open_with(piece)
  for number in 1..=12 {
    tab.double_click(css(".figure", text: "{number}"))
    expect tab.value(css(".years input")) == "{number}"
    tab.press("escape")
  }
}

// As the page has it after a reload.
fn april_2019(tab: BrowserTab) -> Text {
  tab.reload()
  tab.texts(css(".figure"))[3]
}

test "Space on a month plays and pauses, and typing and Delete still change it" {
  set_time_limit(2m)
  tab = open_tab("/")
  tab.set_frame_rate(10)
  tab.click(css(".figure", text: "51,700"))
  tab.press("space")
  expect tab.is_visible("Pause")
  tab.press("space")
  expect tab.is_visible("Play")
  tab.click(css(".figure", text: "38,200"))
  expect april_2019(tab) == "51,700"

  tab.click(css(".figure", text: "51,700"))
  for key in ["5", "1", "space", "8", "0", "0", "enter"] { tab.press(key) }
  expect tab.is_visible("Play") and april_2019(tab) == "51,800"
  tab.click(css(".figure", text: "51,800"))
  tab.press("delete")
  expect april_2019(tab) == "missing"
}

test "Space still pauses once the panel has turned away from the month that it was pressed on" {
  set_time_limit(2m)
  tab = open_with(sample.piece())
  tab.click(css(".figure", text: "51,700"))
  tab.press("space")
  wait(28s)
  expect on_show(tab) == ["Yacht arrivals"] and tab.is_visible("Pause")
  tab.press("space")
  expect tab.is_visible("Play") and saved(tab) == sample.piece()
}

test "no key on a month changes the piece, unless it types a figure or a mark, or deletes" {
  set_time_limit(4m)
  held = each("", "shift+", "ctrl+", "alt+")
  moves: List<Text> = ["up", "down", "left", "right", "home", "end", "pageup", "pagedown", "tab"]
  tab = open_with(sea_joins_in_march())
  var harmful = List<Text>()
  for key in (moves + ["space", "enter", "escape", "f2", "?", "s", "d"]).map(it => held + it) {
    // Alt with these leaves the page.
    if key is "alt+left" | "alt+right" | "alt+home" { continue }
    tab.click(css(".figure", text: "12"))
    tab.press(key)
    tab.click(css(".chip-button", text: "Air"))
    if saved(tab) != sea_joins_in_march() {
      harmful.push(key)
      tab.click("Undo")
    }
  }

  expect harmful == []
}

fn names(tab: BrowserTab) -> List<Text> { tab.texts(css(".chip-button")) }

test "the series that was chosen is the one that's renamed and removed" {
  set_time_limit(2m)
  tab = open_tab("/")
  tab.click(css("#passage-{long_stay_over}"))
  tab.click(css(".chip-button", text: "Cruise passengers"))
  tab.click(css("input.name"))
  tab.type(css("input.name"), "Ships")
  tab.press("tab")
  expect names(tab) == ["Stay-over visitors", "Ships", "Yacht arrivals"]
  expect tab.is_focused("Source of Ships")
  if each(true, false) { tab.click("Remove Ships") } else { tab.double_click("Remove Ships") }
  expect names(tab) == ["Stay-over visitors", "Yacht arrivals"]
  expect saved(tab).timeline.passages.size == 8
}

fn on_show(tab: BrowserTab) -> List<Text> { tab.texts(css(".chip-button[aria-pressed=true]")) }

// The playhead is in Air, and Sea is chosen in Figures.
fn open_showing_sea() -> BrowserTab {
  tab = open_with(sea_joins_in_march())
  tab.click(css(".chip-button", text: "Sea"))
  tab
}

type Move = tab | shift_tab | name | source | month | heading | add_to_timeline | elsewhere

test "while nothing plays, the chosen series stays shown wherever the focus goes" {
  set_time_limit(4m)
  tab = open_showing_sea()
  walk = List.filled(10, Move.tab) + List.filled(12, Move.shift_tab)
  pairs = Move.all.flat_map(first => Move.all.flat_map(second => [first, second]))
  for move in walk + pairs {
    match move {
      :tab => tab.press("tab")
      :shift_tab => tab.press("shift+tab")
      :name => tab.click("Name of Sea")
      :source => tab.click("Source of Sea")
      :month => tab.click(css(".figure", text: "4"))
      :heading => tab.click(css("h2", text: "Figures"))
      :add_to_timeline => tab.click("Add to timeline: Sea")
      :elsewhere => tab.click("Title of the piece")
    }

    expect on_show(tab) == ["Sea"]
  }
}

type Sounding = play | space | key | ruler | finger | clip

test "playing and scrubbing turn the panel back, even within the series that was sounding" {
  set_time_limit(2m)
  tab = open_showing_sea()
  match each(Sounding.all) {
    :play => tab.click("Play")
    :space => tab.press_in(css(".years [tabindex='0']"), "space")
    :key => tab.press_in("Playhead", "home")
    :ruler => {
      tab.point_at("Playhead", 5.0, 5.0)
      tab.pointer_down()
    }
    :finger => tab.finger_down("Playhead", 5.0, 5.0)
    :clip => {
      tab.point_at(css("#passage-1"), 10.0, 40.0)
      tab.pointer_down()
      tab.pointer_up()
    }
  }

  expect on_show(tab) == ["Air"]
}

test "while it plays, the panel waits for as long as one of its fields has the focus" {
  tab = open_with(sea_joins_in_march())
  tab.click("Play")
  tab.click(css(".chip-button", text: "Sea"))
  tab.click("Name of Sea")
  tab.press("tab")
  wait(1200ms)
  expect tab.is_focused("Source of Sea") and on_show(tab) == ["Sea"]
  tab.press("tab")
  wait(100ms)
  expect on_show(tab) == ["Air", "Sea"]
}

test "an edit that puts another series under the playhead turns the panel" {
  tab = open_on(sea_joins_in_march(), 1)
  tab.type("Series", "Sea")
  expect on_show(tab) == ["Sea"]
}
