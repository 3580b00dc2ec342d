import test_tabs { css }
import ../browsing { open_with }
import ../rules/helpers { empty_piece, lay }

with test_tabs

test "a clip is drawn where it plays, with each month at its pitch" {
  var piece = empty_piece()
  _ = lay(edit piece, "Air", [24, 0, none, 12], start: 5000)
  tab = open_with(piece)
  style = tab.attribute(css(".block"), "style") else ""
  expect style.contains("left: 25%") and style.contains("width: 10%")
  expect tab.count(css(".tone")) == 3
  expect tab.attribute(css(".tone[x='0.08']"), "y") == "4"
  expect tab.attribute(css(".tone[x='1.08']"), "y") == "92"
  expect tab.attribute(css(".tone[x='3.08']"), "y") == "48"
  expect tab.attribute(css(".hiss"), "x1") == "2.5"
  expect tab.texts(css(".year.ticked")) == ["2024"]
}
