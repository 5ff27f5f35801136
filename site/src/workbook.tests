import json
import test_tabs { BrowserTab, css, open_blank_tab }
import ./helpers { sheet_of }
import ./page_helpers { open_sheet, verdicts }

with test_tabs

// Another tab saves while this one is frozen, so this one isn't told.
fn save_elsewhere(tab: BrowserTab, trips: [Str]) {
  tab.store(:unsent, "sheet", json.encode(sheet_of(trips)), is_heard: false)
}

test "typing in a tab that was asleep doesn't erase a trip from another" {
  tab = open_sheet(["5/- -/5"])
  save_elsewhere(tab, ["5/- -/5", "9/- -/9"])
  tab.type("T1 on at A", "7")
  tab.reload()
  expect verdicts(tab).size == 2 and tab.value("T2 on at A") == "9"
}

fn fill_in(tab: BrowserTab, field: Str) {
  tab.type(field, "7")
  tab.press("enter")
}

test "no change is saved over a sheet that this tab hasn't seen, and the page says so" {
  set_time_limit(120s)
  tab = open_sheet(["5/- -/5", "2/- -/2"])
  tab.click("Add trip")
  tab.type("T1 on at A", "6")
  save_elsewhere(tab, ["1/- -/1", "8/- -/8", "9/- -/9", "3/- -/3"])
  newest = tab.stored(:unsent, "sheet")
  way = each(
    "T1 off at B",
    "Sheet name",
    "Trip name",
    "Room on a tram",
    "escape",
    "paste",
    "Undo",
    "Add trip",
    "Remove this trip",
    "Leave out of the estimates",
  )
  match way {
    "T1 off at B" | "Sheet name" | "Trip name" | "Room on a tram" => fill_in(tab, way)
    "escape" => tab.press("escape")
    "paste" => tab.paste("T1 on at A", "4\t0")
    else => tab.click(way)
  }

  expect tab.stored(:unsent, "sheet") == newest
  expect verdicts(tab).size == 4 and tab.value("T1 on at A") == "1" and tab.is_disabled("Undo")
  expect tab.has_text(css(".toasts"), "Another tab had changed the sheet")
}

test "while the browser can't save, the counts stay on the page, and they're saved once it can" {
  tab = open_sheet(["5/- 0/0 -/5"])
  tab.set_storage_full(true)
  tab.type("T1 on at A", "77")
  tab.type("T1 off at C", "66")
  expect tab.value("T1 on at A") == "77" and tab.value("T1 off at C") == "66"
  tab.set_storage_full(false)
  tab.type("T1 off at B", "11")
  tab.reload()
  expect tab.value("T1 on at A") == "77" and verdicts(tab) == ["Balances"]
}

// A test can't kill the browser, so this stops at where the sheet is kept.
test "a count is saved where it outlasts a crash of the browser" {
  tab = open_sheet(["5/- -/5"])
  tab.type("T1 on at A", "7")
  expect tab.stored(:unsent, "sheet") == json.encode(sheet_of(["7/- -/5"]))
}

test "a sheet that an older version of the page saved is opened, and goes on from there" {
  tab = open_blank_tab()
  tab.store(:local, "sheet", json.encode(sheet_of(["5/- -/6"])))
  tab.visit("/")
  tab.type("T1 on at A", "7")
  tab.reload()
  expect tab.value("T1 on at A") == "7" and tab.value("T1 off at B") == "6"
}

test "if the sheet that an older version saved is damaged, the page says so until there's a new one" {
  tab = open_blank_tab()
  tab.store(:local, "sheet", "\{broken")
  tab.visit("/")
  expect tab.count(css(".unreadable")) == 1
  tab.click("Add trip")
  expect tab.count(css(".unreadable")) == 0 and verdicts(tab).size == 7
}

test "a trip's stops aren't chosen over a sheet that this tab hasn't seen" {
  tab = open_sheet(["5/- 0/0 -/5"])
  tab.type("T1 on at A", "6")
  save_elsewhere(tab, ["5/- 0/0=5 -/5"])
  tab.type("Ends at", "B")
  expect tab.value("T1 head count at B") == "5" and tab.value("Ends at") == "2"
  expect tab.has_text(css(".toasts"), "Another tab had changed the sheet")
}
