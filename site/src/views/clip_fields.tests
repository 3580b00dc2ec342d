import test_tabs
import ../browsing { FakeSpeaker, open_on }
import ../rules/helpers { air_then_sea }
import ../state/speaker { Speaker }

with test_tabs, Speaker = FakeSpeaker {}

test "a range that's turned inside out becomes one month" {
  tab = open_on(air_then_sea(), 1)
  tab.type("To", "Feb 2024")
  tab.type("From", "Apr 2024")
  expect tab.is_visible("Air: April 2024, at 0:00.0")
  tab.type("Series", "Sea")
  expect tab.is_visible("Sea: January to February 2024, at 0:00.0")
}

test "a remark that's half typed stays with its own month" {
  tab = open_on(air_then_sea(), 1)
  tab.type("Note on January 2024", "Carnival")
  tab.click("Playhead")
  tab.press_in("Playhead", "home")
  expect tab.attribute("Playhead", "aria-valuetext") == "12, Air, January 2024. Carnival"
}

test "a clip's year ticks can be turned off" {
  tab = open_on(air_then_sea(), 1)
  tab.press_in("Playhead", "home")
  tab.click("Tick each January")
  tab.press_in("Playhead", "home")
  expect Speaker.play.calls.map(call => call.args.cue.has_year_tick) == [true, false]
}
