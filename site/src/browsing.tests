// Helpers for the page tests.
import json
import test_tabs { BrowserTab, open_tab }
import ./rules/piece { Piece }

pub fn open_with(piece: Piece) -> BrowserTab {
  tab = open_tab("/")
  tab.store(:local, "piece", json.encode(piece))
  tab
}
