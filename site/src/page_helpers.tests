import json
import test_tabs { BrowserTab, TestFile, css, open_blank_tab, open_tab, wait }
import ./helpers { sheet_of }

// Opens the page on a sheet with stops A, B and so on, and trips T1, T2 and so on. It goes where
// older versions saved it, since a test can't write to `:unsent` until the page has loaded.
pub fn open_sheet(trips: [Str]) -> BrowserTab {
  tab = open_blank_tab()
  tab.store(:local, "sheet", json.encode(sheet_of(trips)))
  tab.visit("/")
  tab
}

// Its journeys are AB 4, AC 2, AD 4, BC 1, BD 2 and CD 5.
pub const four_stop_trip = "10/- 3/4 5/3 -/11"

// Its journeys are AB 4, AD 6, AE 2, BD 6, BE 2, CD 3 and CE 1.
pub const five_stop_trip = "12/0 8/4 4/0 0/15 0/5"

pub fn number_in(text: Str) -> Int {
  if text.is_blank() { return 0 }
  text.trim().replace("−", "-").to_int() else panic("“{text}” isn't a number")
}

// The labels of the grid's fields on a line of three stops, a stop at a time.
pub fn count_fields(trips: Int) -> List<Text> {
  width = 3 * trips
  List.filled_by(3 * width, at => {
    "T{at % width / 3 + 1} {["on", "off", "head count"][at % 3]} at {["A", "B", "C"][at / width]}"
  })
}

pub fn stop_names(tab: BrowserTab) -> List<Text> { tab.texts(css(".counts tbody .stop")) }

// The stops that every trip serves, as in "B, D".
pub fn served_stops(tab: BrowserTab) -> Text {
  tab.texts(css(".counts tbody tr:not(:has(.unserved)) .stop")).join(", ")
}

// The grid's loads, a row at a time.
pub fn loads(tab: BrowserTab) -> List<Text> { tab.texts(css(".counts .load .figures")) }

pub fn lit_loads(tab: BrowserTab) -> List<Text> { tab.texts(css(".counts .impossible .figures")) }

pub fn verdicts(tab: BrowserTab) -> List<Text> { tab.texts(css(".counts .trip .verdict")) }

pub fn corrections(tab: BrowserTab) -> List<Text> { tab.texts(css(".corrections li")) }

pub fn messages(tab: BrowserTab) -> Text { tab.texts(css(".toasts")).join("") }

// The figure in the finding that has this title, and the line of detail under it.
pub fn finding(tab: BrowserTab, title: Str) -> Text { part_of_finding(tab, title, "b") }

pub fn finding_detail(tab: BrowserTab, title: Str) -> Text { part_of_finding(tab, title, "span") }

fn part_of_finding(tab: BrowserTab, title: Str, tag: Str) -> Text {
  at = tab.texts(css(".findings small")).find(title) else panic("no finding is titled “{title}”")
  tab.texts(css(".findings {tag}"))[at]
}

// The places on the journeys' map, as in "A B–C D".
pub fn mapped(tab: BrowserTab) -> Text { tab.texts(css("#journeys .line-map span")).join(" ") }

pub fn journeys_lead(tab: BrowserTab) -> Text { tab.texts(css(".journey-lead")).join("") }

pub fn route_lead(tab: BrowserTab) -> Text { tab.texts(css(".shortening-lead")).join("") }

pub data Pair { from: Text, to: Text, riders: Text }

// Each cell of the journeys table, with its headings. A row ends at the last column, wherever it
// starts.
pub fn journeys_table(tab: BrowserTab) -> List<Pair> {
  columns = tab.texts(css(".matrix thead th:not(:last-child)"))
  var pairs = List<Pair>()
  for row, from in tab.texts(css(".matrix tbody th")) {
    cells = tab.texts(css(".matrix tbody tr:nth-child({row + 1}) .heat"))
    for at, riders in cells {
      pairs.push(Pair { from, to: columns[columns.size - cells.size + at], riders })
    }
  }

  // Even if nobody rode, there's a cell for every two places, and one within each that's joined.
  names = tab.texts(css("#journeys .line-map span"))
  expect pairs.size == names.size * (Int(names.size) - 1) / 2 + names.count(it => it.contains("–"))
  pairs
}

// The table's journeys that aren't 0, as in "A → B–C 4, A → D 6".
pub fn journeys(tab: BrowserTab) -> Text {
  journeys_table(tab)
    .filter(pair => pair.riders != "0")
    .map(pair => "{pair.from} → {pair.to} {pair.riders}")
    .join(", ")
}

pub fn drop(tab: BrowserTab, name: Str, contents: [u8]) {
  tab.add_file(name, "text/csv", contents)
  tab.drop_files(css("main"), [name])
}

pub fn counts_download(tab: BrowserTab) -> TestFile { download(tab, "Counts and corrections") }

pub fn journeys_download(tab: BrowserTab) -> TestFile { download(tab, "Estimated journeys") }

// Chromium holds back a burst of more than ten downloads, so this pauses after each.
fn download(tab: BrowserTab, item: Str) -> TestFile {
  earlier = tab.downloads().size
  tab.click("Download")
  tab.click(item)
  wait(250ms)
  tab.downloads()[earlier]
}

// A file's lines, less its headings.
pub fn rows_of(file: TestFile) -> List<Text> { file.text().lines()[1..].map(line => "{line}") }

pub fn open_in_another_browser(file: TestFile) -> BrowserTab {
  tab = open_tab("/", browser: "another")
  drop(tab, file.name, file.body)
  tab
}
