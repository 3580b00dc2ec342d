import json
import test_tabs { BrowserTab, css, open_blank_tab, wait }
import ../browsing { FakeSpeaker, layout, open_with, played, saved }
import ../rules/helpers { air_then_sea }
import ../state/speaker { Speaker }

with test_tabs, Speaker = FakeSpeaker {}

// Points at a time on the first or the second track. The timeline shows 20 seconds.
fn point(tab: BrowserTab, seconds: F64, track: Int = 1) {
  width = tab.bounding_box(css(".lanes")).width
  tab.point_at(css(".lanes"), seconds / 20.0 * width, 10.0 + F64(track) * 108.0)
}

test "a clip is dragged to another track, snaps to an edge, and is one step to undo" {
  tab = open_with(air_then_sea())
  point(tab, 1.0)
  tab.pointer_down()
  point(tab, 4.5)
  point(tab, 5.05, track: 2)
  tab.pointer_up()
  expect layout(tab) == [(1, 4000, 5000), (2, 4000, 6000)]
  tab.click("Undo")
  expect layout(tab) == [(1, 0, 2000), (1, 4000, 5000)] and tab.is_disabled("Undo")
}

test "a stretched clip still plays each month once, in order" {
  tab = open_with(air_then_sea())
  point(tab, 1.9)
  tab.pointer_down()
  point(tab, 4.85)
  tab.pointer_up()
  expect layout(tab) == [(1, 0, 5000), (1, 5000, 6000)]
  tab.click("Play")
  wait(7s)
  expect played()[..5] == [
    (:tone(7200), 0), (:tone(6000), 1250), (:hiss, 2500), (:tone(8400), 3750), (:tone(6300), 5000),
  ]
}

test "Escape calls off a drag, even one that has changed track" {
  tab = open_with(air_then_sea())
  point(tab, 1.0)
  tab.pointer_down()
  point(tab, 9.0, track: 2)
  expect tab.count(css("[aria-label='Track 2'] .block")) == 1
  tab.press("escape")
  point(tab, 10.0)
  tab.pointer_up()
  expect tab.count(css("[aria-label='Track 1'] .block")) == 2 and tab.is_disabled("Undo")
}

test "a click on a clip chooses it and sounds that month, without moving it" {
  tab = open_with(air_then_sea())
  point(tab, 1.6)
  tab.pointer_down()
  tab.pointer_up()
  expect played() == [(:tone(8400), 0)] and tab.is_disabled("Undo")
  expect tab.texts(css(".block[aria-pressed=true] .block-title")) == ["Air"]
}

test "the arrow keys move and stretch a clip, which keeps the focus" {
  tab = open_with(air_then_sea())
  tab.press_in("Air: January to April 2024, at 0:00.0", "down")
  tab.press("right")
  tab.press("shift+right")
  expect layout(tab) == [(2, 100, 2140), (1, 4000, 5000)]
}

test "a drag that the browser takes over changes nothing" {
  _ = open_with(air_then_sea())
  tab = open_blank_tab()
  tab.add_touch_screen()
  tab.visit("/")
  tab.tap(css("#passage-1"))
  tab.finger_down(css(".lanes"), 40.0, 120.0)
  tab.finger_move(css(".lanes"), 500.0, 120.0)
  expect not tab.is_visible("Air: January to April 2024, at 0:00.0")
  tab.cancel_touch()
  expect tab.is_visible("Air: January to April 2024, at 0:00.0") and tab.is_disabled("Undo")
}

test "a clip that another tab deletes in the middle of a drag stays deleted" {
  tab = open_with(air_then_sea())
  point(tab, 1.0)
  tab.pointer_down()
  point(tab, 9.0)
  var theirs = saved(tab)
  theirs.timeline.remove(1)
  tab.store(:local, "piece", json.encode(theirs))
  point(tab, 10.0)
  tab.pointer_up()
  expect layout(tab) == [(1, 4000, 5000)]
}

test "an arrow key calls off a drag, and moves the clip from where it was" {
  (key, moved) = each(("right", (1, 100, 2100)), ("down", (2, 0, 2000)))
  tab = open_with(air_then_sea())
  point(tab, 1.0)
  tab.pointer_down()
  point(tab, 9.0)
  tab.press_in(css("#passage-1"), key)
  point(tab, 10.0)
  tab.pointer_up()
  expect layout(tab) == [moved, (1, 4000, 5000)]
}
