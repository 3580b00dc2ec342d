// Runs of presses in a menu, or of Up and Down on a passage.
import test_tabs { BrowserTab, css, open_tab }
import ../browsing { FakeSpeaker, open_with, saved }
import ../rules/naming
import ../rules/passage { Passage }
import ../rules/sample
import ../state/speaker { Speaker }

with test_tabs, Speaker = FakeSpeaker {}

// The sample's passages.
const long_stay_over = 4
const short_stay_over = 6
const cruise = 7
const yachts = 9

fn choose(tab: BrowserTab, id: Int) { tab.press_in(css("#passage-{id}"), "enter") }

fn press_each(tab: BrowserTab, target: Str, keys: Str) {
  tab.focus(target)
  for key in keys.words() { tab.press(key) }
}

fn passage_of(tab: BrowserTab, id: Int) -> Passage {
  saved(tab).timeline.get(id) else panic("there's no passage {id}")
}

test "typing a month in a closed menu keeps nothing of the months on the way" {
  tab = open_with(sample.piece())
  choose(tab, cruise)
  press_each(tab, "To", "shift+j u n space 2 0 2 3")
  expect naming.detail(passage_of(tab, cruise).content) == "January to June 2023"
  expect passage_of(tab, yachts).start == 39_460
}

test "arrowing through the series and back leaves a clip whole" {
  tab = open_with(sample.piece())
  choose(tab, long_stay_over)
  press_each(tab, "Series", "down down up up")
  expect naming.detail(passage_of(tab, long_stay_over).content) == "January 2019 to December 2023"
}

test "arrowing across a track moves nothing that's on it" {
  tab = open_with(sample.piece())
  tab.click("Add track")
  choose(tab, short_stay_over)
  press_each(tab, each(css("#passage-{short_stay_over}"), "Track"), "down down")
  moved = passage_of(tab, short_stay_over)
  expect (moved.track, moved.start) == (3, 30_700)
  for other in sample.piece().timeline.passages {
    expect other.id == moved.id or passage_of(tab, other.id) == other
  }
}
