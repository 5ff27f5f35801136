import json
import test_tabs { BrowserTab, css, open_blank_tab }
import ./helpers { sheet_of }

// Opens the page on a sheet with stops A, B and so on, and trips T1, T2 and so on. It goes where
// older versions saved it, since a test can't write to `:unsent` until the page has loaded.
pub fn open_sheet(trips: [Str]) -> BrowserTab {
  tab = open_blank_tab()
  tab.store(:local, "sheet", json.encode(sheet_of(trips)))
  tab.visit("/")
  tab
}

// The grid's loads, a row at a time.
pub fn loads(tab: BrowserTab) -> List<Text> { tab.texts(css(".counts .load .figures")) }

pub fn lit_loads(tab: BrowserTab) -> List<Text> { tab.texts(css(".counts .impossible .figures")) }

pub fn verdicts(tab: BrowserTab) -> List<Text> { tab.texts(css(".counts .trip .verdict")) }
