import test_tabs { css, open_tab }

with test_tabs

test "the guide is shown, copied and downloaded" {
  tab = open_tab("/")
  tab.click("Listening guide")
  expect tab.texts(css("article h3"))
    == ["How to listen", "What you'll hear", "What's hard to hear", "Sources"]
  peak = "Its highest is 73,500 for March 2023, and its lowest is 0 for April to June 2020."
  expect tab.has_text(css("article"), peak)
  tab.click("Copy")
  tab.click("Download as text")
  [file] = tab.downloads() else panic("one file was asked for")
  expect file.name == "Five years on Saint Odile - listening guide.txt"
  expect file.text().contains(peak) and tab.copied() == file.text()
}

test "the guide names a shared source once, for the series that are heard" {
  (is_muted, names, seconds) = each(
    (false, "Stay-over visitors, Cruise passengers and Yacht arrivals", 45),
    (true, "Stay-over visitors", 39),
  )

  tab = open_tab("/")
  if is_muted { tab.click("Mute Track 2") }
  tab.click("Listening guide")
  tab.click("Download as text")
  text = tab.downloads()[0].text()
  expect text.ends_with("\n\nSources\n\n{names}: Made-up figures for an imaginary island\n")
  expect text.contains("This piece lasts {seconds} seconds.")
}
