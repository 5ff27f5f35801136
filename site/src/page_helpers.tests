import json
import test_tabs { BrowserTab, css, open_blank_tab }
import ./helpers { sheet_of }

// Opens the page on a sheet with stops A, B and so on, and trips T1, T2 and so on. It goes where
// older versions saved it, since a test can't write to `:unsent` until the page has loaded.
pub fn open_sheet(trips: [Str]) -> BrowserTab {
  tab = open_blank_tab()
  tab.store(:local, "sheet", json.encode(sheet_of(trips)))
  tab.visit("/")
  tab
}

// The grid's loads, a row at a time.
pub fn loads(tab: BrowserTab) -> List<Text> { tab.texts(css(".counts .load .figures")) }

pub fn lit_loads(tab: BrowserTab) -> List<Text> { tab.texts(css(".counts .impossible .figures")) }

pub fn verdicts(tab: BrowserTab) -> List<Text> { tab.texts(css(".counts .trip .verdict")) }

// The pairs that somebody rode between, such as "AB 4", from the table of journeys.
pub fn journeys(tab: BrowserTab) -> List<Text> {
  stops = tab.texts(css(".counts tbody .stop"))
  var cells = tab.texts(css(".matrix .heat")).reversed(), found = List<Text>()
  for at, from in stops {
    for to in stops[at + 1..] {
      riders = cells.pop() else "0"
      if riders != "0" { found.push("{from}{to} {riders}") }
    }
  }

  found
}
