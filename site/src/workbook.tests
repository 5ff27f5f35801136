import json
import test_tabs { BrowserTab, css }
import ./helpers { sheet_of }
import ./page_helpers { open_sheet, verdicts }

with test_tabs

// Another tab saves while this one is frozen, so this one isn't told.
fn save_elsewhere(tab: BrowserTab, trips: [Str]) {
  tab.store(:local, "sheet", json.encode(sheet_of(trips)), is_heard: false)
}

test "typing in a tab that was asleep doesn't erase a trip from another" {
  tab = open_sheet(["5/- -/5"])
  save_elsewhere(tab, ["5/- -/5", "9/- -/9"])
  tab.type("T1 on at A", "7")
  tab.reload()
  expect verdicts(tab).size == 2 and tab.value("T2 on at A") == "9"
}
