import test_tabs { css, open_tab }

with test_tabs

test "the guide is shown, copied and downloaded" {
  tab = open_tab("/")
  tab.click("Listening guide")
  expect tab.texts(css("article h3"))
    == ["How to listen", "What you'll hear", "What's hard to hear", "Sources"]
  peak = "Its highest is 73,500 for March 2023, and its lowest is 0 for April to June 2020."
  expect tab.has_text(css("article"), peak)
  tab.click("Copy")
  tab.click("Download as text")
  [file] = tab.downloads() else panic("one file was asked for")
  expect file.name == "Five years on Saint Odile - listening guide.txt"
  expect file.text().contains(peak) and tab.copied() == file.text()
}
