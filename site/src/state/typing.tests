import json
import test_tabs { BrowserTab, css, wait }
import ../browsing { FakeSpeaker, choose, open_with, saved }
import ../rules/helpers { air_and_sea }
import ../rules/passage { Narration, narration_track }
import ./speaker { Speaker }
import ../rules/piece { Piece }

with test_tabs, Speaker = FakeSpeaker {}

// Air plays for two seconds, and then Sea, which is passage 2, and then the narration.
fn with_closing_narration() -> Piece {
  var piece = air_and_sea(start: 2000)
  _ = piece.timeline.add(narration_track, 4000, :narration(Narration { script: "", length: 3000 }))
  piece
}

type Field = title | script | remark | start | scale_name | source | figure

// No other part of the saved piece has these digits.
const typed = "77"

fn type_in(tab: BrowserTab, field: Field) {
  match field {
    :title => tab.type("Title of the piece", typed)
    :script => {
      choose(tab, 3)
      tab.type("Script", typed)
    }
    :remark => {
      choose(tab, 1)
      tab.type("Note on January 2024", typed)
    }
    :start => {
      choose(tab, 3)
      tab.type("Starts at (seconds)", "7.7")
    }
    :scale_name => {
      tab.click("Scales")
      tab.type("Name", typed)
    }
    :source => tab.type("Source of Air", typed)
    :figure => {
      // Without the key coming up, which would pause the piece to sound the month.
      tab.focus(css(".years [tabindex='0']"))
      tab.key_down("right")
      tab.press("enter")
      tab.type(css(".years input"), typed)
    }
  }
}

fn is_saved(tab: BrowserTab) -> Bool { json.encode(saved(tab)).contains(typed) }

type Exit = click_a_clip | tap_a_clip | click_a_lane | tap_the_ruler | reload

test "what's been typed is saved, however its field is left" {
  set_time_limit(8m)
  exit = each(Exit.all)
  var lost = List<Field>()
  for field in Field.all {
    tab = open_with(with_closing_narration())
    type_in(tab, field)
    expect not is_saved(tab)
    match exit {
      :click_a_clip => tab.click(css("#passage-2"))
      :tap_a_clip => tab.tap(css("#passage-2"))
      :click_a_lane => tab.click(css(".lanes"))
      :tap_the_ruler => tab.tap("Playhead")
      :reload => tab.reload()
    }

    if not is_saved(tab) { lost.push(field) }
    tab.close()
  }

  expect lost == []
}

test "typing in the figures outlasts the sound moving on to another series" {
  set_time_limit(2m)
  tab = open_with(with_closing_narration())
  tab.click("Play")
  type_in(tab, each(Field.source, Field.figure))
  wait(3s)
  expect tab.texts(css(".subject")) == ["Sea, March 2024"]
  tab.press("tab")
  expect is_saved(tab)
}
