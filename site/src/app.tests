import test_tabs { becomes_true, css, open_tab, wait }
import ./browsing { FakeSpeaker, choose, download_audio, saved }
import ./rules/helpers { tune }
import ./rules/piece

with test_tabs

test "a first visit opens the sample" {
  tab = open_tab("/")
  expect tab.texts(css(".block-title")) == [
    "Reference notes", "Stay-over visitors", "Stay-over visitors", "Cruise passengers",
    "Yacht arrivals",
  ]
}

test "the README's example works as shown" with Speaker = FakeSpeaker {} {
  set_time_limit(2m)
  tab = open_tab("/")
  tab.click("Paste figures")
  tab.type(
    "Your table",
    """
      Month,Cruise passengers
      2024-01,40000
      2024-02,60000
      2024-03,
      2024-04,20000
      2024-05,0
      """,
  )
  tab.click("Start a new piece")
  tab.click("Play")
  wait(2s)
  expect tune(saved(tab), 1) == "E5 C6 hiss A4 C4"
  expect Speaker.play.calls.map(call => call.args.cue.has_year_tick)
    == [true, false, false, false, false]

  tab.click(css("[role=tab]", showing: "Checks"))
  expect tab.texts(css("#checks h4")) == ["Cruise passengers: no reference notes come first"]
  tab.click("Put reference notes first")
  expect tune(saved(tab), 1) == "C4 C5 C6 E5 C6 hiss A4 C4"
  expect download_audio(tab).size == 3900 * 1764 / 10

  tab.click("Listening guide")
  tab.click("Download as text")
  [audio, guide] = tab.downloads() else panic("two files were asked for")
  expect audio.name == "Untitled piece.wav"
  expect guide.text().ends_with(
    "At 0:00. Reference notes for 0, then 30,000, then 60,000, on a ringing steel pan.\n\n"
      + "At 0:02. Cruise passengers, January to May 2024, on a ringing steel pan. It takes 1.5 "
      + "seconds. It opens at 40,000 in January 2024 and closes at 0 in May 2024. Its highest is "
      + "60,000 for February 2024, and its lowest is 0 for May 2024. There's no figure for March "
      + "2024.\n"
  )
}

test "the real speaker plays in a real browser" {
  tab = open_tab("/")
  tab.press_in("Playhead", "pagedown")
  tab.click("Play")
  expect becomes_true(10s, () => tab.texts(css(".amount")) == ["100,000"])
  expect tab.count(css("[role=alert]")) == 0 and tab.browser_messages().is_empty()
}

test "the real speaker plays a take" {
  set_time_limit(2m)
  tab = browsing.open_with_take()
  tab.click("Play")
  expect becomes_true(10s, () => tab.texts(css(".amount")) == ["1", "24"])
  expect tab.count(css("[role=alert]")) == 0 and tab.browser_messages().is_empty()
}

test "the page fits a phone" {
  tab = open_tab("/")
  tab.resize(360, 740)
  choose(tab, 4)
  for panel in ["Passage", "Scales", "Checks"] {
    tab.click(css("[role=tab]", showing: panel))
    expect not tab.overflows_horizontally(css("html"))
  }
}

// A test can't see the arrow, so its shape was checked in a picture.
test "on a phone, each menu of voices has room for “Steel pan” and a whole arrow" {
  tab = open_tab("/")
  tab.resize(390, 800)
  (before, name, arrow) = (7.0, 58.0, 35.0)
  widths = tab.bounding_boxes(css(".track-head select")).map(box => box.width)
  expect widths.size == 2 and widths.all(width => width >= before + name + arrow)
}

test "random clicks and typing break nothing" {
  set_time_limit(8m)
  tab = open_tab("/")
  tab.set_frame_rate(4)
  tab.run_random_steps(150)
  expect piece.decode(tab.stored(:local, "piece") else "") is not none
}
