import test_tabs { css, open_tab, role }

with test_tabs

test "Undo never takes back another tab's work" {
  (one, other) = (open_tab("/"), open_tab("/"))
  one.type("Title of the piece", "Mine")
  one.press("enter")
  expect one.is_enabled("Undo")
  other.type("Title of the piece", "Theirs")
  other.press("enter")
  expect one.value("Title of the piece") == "Theirs" and one.is_disabled("Undo")
}

test "a damaged save gives the sample, and says so" {
  tab = open_tab("/")
  tab.store(:local, "piece", `{"tracks":[]}`)
  tab.reload()
  expect tab.has_text(role(:alert), "couldn't be read") and tab.count(css(".block-title")) == 5
}

test "work goes on when the browser has no room to save it" {
  tab = open_tab("/")
  tab.set_storage_full(true)
  tab.type("Title of the piece", "Mine")
  tab.press("enter")
  expect tab.has_text(css("body"), "couldn't be saved")
  expect tab.value("Title of the piece") == "Mine"
}
