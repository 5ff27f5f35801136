import test_tabs { BrowserTab, css }
import ./page_helpers { open_sheet, verdicts }

with test_tabs

fn style_of(tab: BrowserTab, stop: Int, part: Str) -> Text {
  tab.attribute(css(".trip-bars > :nth-child({stop}) {part}"), "style") else ""
}

test "the panel says what's wrong with the chosen trip, and what it proposes" {
  tab = open_sheet(["5/- 0/0 0/0 -/5", "30/-=31 -/10 0/26 -/0"])
  expect tab.texts(css(".problems li")) == [
    "A: The counts leave 30 aboard, but the head count is 31.",
    "C: 26 riders got off, with 21 aboard.",
    "D: The tram arrives with −5 aboard.",
  ]
  expect tab.is_visible("The smallest repair changes the counts by 6 riders")
  expect tab.texts(css(".corrections li")) == ["A on: 30 → 31", "B on: blank → 5"]
  tab.click("Trip T1")
  expect tab.is_visible("These counts balance as they are, so nothing is corrected.")
  expect tab.count(css(".corrections li")) == 0
}

test "the chart has the corrected loads as bars, and the counted ones as lines" {
  tab = open_sheet(["8/-=8 0/4=4 -/6"])
  expect tab.texts(css(".trip-bars b")) == ["8", "4", "0"] and tab.count(css(".exact")) == 2

  // The scale runs from -2 to 8.
  expect style_of(tab, 2, ".bar") == "bottom: 20%; height: 40%;"
  expect style_of(tab, 2, ".as-counted") == "bottom: 60%;"
  expect style_of(tab, 3, ".as-counted.impossible") == "bottom: 0%;"
}

test "a repair that's large for its trip gets a warning" {
  tab = open_sheet(["120/- 20/10 -/22"])
  expect tab.has_text(css(".trip-panel"), "Look for a typing slip")
  tab.type("T1 on at A", "13")
  expect verdicts(tab) == ["Out by 1"] and not tab.has_text(css(".trip-panel"), "typing slip")
}

test "a trip can be added, named and removed, but one always stays" {
  tab = open_sheet(["5/- -/5"])
  expect tab.is_disabled("Remove this trip")
  tab.click("Add trip")
  expect tab.is_focused("Trip 2 on at A")
  tab.type("Trip name", "09:00")
  tab.type("09:00 on at A", "3")
  tab.click("Trip T1")
  tab.click("Remove this trip")
  expect tab.value("Trip name") == "09:00" and verdicts(tab) == ["Unfinished"]
  tab.click("Undo")
  expect verdicts(tab) == ["Balances", "Unfinished"]
}

test "undoing a new trip goes back to one that's still there" {
  tab = open_sheet(["5/- -/5"])
  tab.click("Add trip")
  tab.press("ctrl+z")
  expect tab.value("Trip name") == "T1"
}
