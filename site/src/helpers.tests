import json
import test_tabs { BrowserTab, css, open_blank_tab }
import ./rules/family { Family }

// Opens the page with this family already saved.
pub fn open_with(family: Family) -> BrowserTab {
  tab = open_blank_tab()
  tab.visit("/")
  tab.store(:local, "family", json.encode(family))
  tab.reload()
  tab
}
