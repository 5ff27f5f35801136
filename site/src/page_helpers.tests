import json
import test_tabs { BrowserTab, TestFile, css, open_blank_tab, open_tab, wait }
import ./helpers { sheet_of }

// Opens the page on a sheet with stops A, B and so on, and trips T1, T2 and so on. It goes where
// older versions saved it, since a test can't write to `:unsent` until the page has loaded.
pub fn open_sheet(trips: [Str]) -> BrowserTab {
  tab = open_blank_tab()
  tab.store(:local, "sheet", json.encode(sheet_of(trips)))
  tab.visit("/")
  tab
}

// The grid's loads, a row at a time.
pub fn loads(tab: BrowserTab) -> List<Text> { tab.texts(css(".counts .load .figures")) }

pub fn lit_loads(tab: BrowserTab) -> List<Text> { tab.texts(css(".counts .impossible .figures")) }

pub fn verdicts(tab: BrowserTab) -> List<Text> { tab.texts(css(".counts .trip .verdict")) }

// The pairs that somebody rode between, such as "AB 4", from the table of journeys.
pub fn journeys(tab: BrowserTab) -> List<Text> {
  stops = tab.texts(css(".counts tbody .stop"))
  var cells = tab.texts(css(".matrix .heat")).reversed(), found = List<Text>()
  for at, from in stops {
    for to in stops[at + 1..] {
      riders = cells.pop() else "0"
      if riders != "0" { found.push("{from}{to} {riders}") }
    }
  }

  found
}

// The journeys that aren't 0, as in "A → B–C 4". Each row ends at the last column, wherever it
// starts.
pub fn table_of_places(tab: BrowserTab) -> Text {
  columns = tab.texts(css(".matrix thead th:not(:last-child)"))
  var found = List<Text>()
  for row, from in tab.texts(css(".matrix tbody th")) {
    cells = tab.texts(css(".matrix tbody tr:nth-child({row + 1}) .heat"))
    for at, riders in cells {
      if riders != "0" {
        found.push("{from} → {columns[columns.size - cells.size + at]} {riders}")
      }
    }
  }

  found.join(", ")
}

pub fn mapped(tab: BrowserTab) -> Text { tab.texts(css("#journeys .line-map span")).join(" ") }

pub fn drop(tab: BrowserTab, name: Str, contents: [u8]) {
  tab.add_file(name, "text/csv", contents)
  tab.drop_files(css("main"), [name])
}

pub fn counts_download(tab: BrowserTab) -> TestFile { download(tab, "Counts and corrections") }

pub fn journeys_download(tab: BrowserTab) -> TestFile { download(tab, "Estimated journeys") }

// Chromium holds back a burst of more than ten downloads, so this pauses after each.
fn download(tab: BrowserTab, item: Str) -> TestFile {
  earlier = tab.downloads().size
  tab.click("Download")
  tab.click(item)
  wait(250ms)
  tab.downloads()[earlier]
}

// A file's lines, less its headings.
pub fn rows_of(file: TestFile) -> List<Text> { file.text().lines()[1..].map(line => "{line}") }

pub fn open_in_another_browser(file: TestFile) -> BrowserTab {
  tab = open_tab("/", browser: "another")
  drop(tab, file.name, file.body)
  tab
}
