import test_tabs { BrowserTab, css, open_tab }
import ./page_helpers { loads, open_sheet, served_stops, stop_names, verdicts }

with test_tabs

test "a stop is added and named, and the counts stay with their own stops" {
  tab = open_sheet(["5/- -/5"])
  tab.click("Edit stops")
  tab.click("Add a stop before B")
  expect tab.is_focused("Name of stop 2")
  tab.type("Name of stop 2", "Mill")
  tab.press("escape")
  expect stop_names(tab) == ["A", "Mill", "B"] and tab.value("T1 off at B") == "5"
  tab.click("Undo")
  expect stop_names(tab) == ["A", "Stop 2", "B"]
}

test "a stop at the end leaves the trips unfinished, and goes without a question" {
  tab = open_sheet(["5/- -/5"])
  tab.click("Edit stops")
  expect tab.is_disabled("Remove A")
  tab.click("Add a stop at the end")
  expect verdicts(tab) == ["Unfinished"]
  tab.click("Remove Stop 3")
  expect verdicts(tab) == ["Balances"]
}

test "a stop that has counts is only removed after a question" {
  tab = open_sheet(["5/- 1/1 2/2 -/5"])
  tab.type("Last stop", "3")
  tab.click("Edit stops")
  tab.click("Remove B")
  tab.click("Cancel")
  expect stop_names(tab) == ["A", "B", "C", "D"]
  tab.click("Remove B")
  tab.click("Remove")
  tab.click("Done")
  expect stop_names(tab) == ["A", "C", "D"] and loads(tab) == ["5", "5", "0"]
  expect tab.has_text(css(".shortening-lead"), "A → C")
}

test "the last stop isn't removed unasked if a head count would go with it" {
  tab = open_sheet(["5/- 0/0=5 -/-"])
  tab.click("Edit stops")
  tab.click("Remove C")
  expect tab.is_visible("Remove C and its counts?")
}

test "a stop isn't removed if another tab changed the sheet while the question was open" {
  tab = open_sheet(["5/- 1/1 2/2 -/5"])
  tab.click("Edit stops")
  tab.click("Remove B")
  other = open_tab("/")
  other.click("Edit stops")
  other.click("Add a stop before A")
  tab.click("Remove")
  expect stop_names(tab) == ["Stop 1", "A", "B", "C", "D"]
}

test "a stop isn't removed if a trip would be left with one, and the page names the trips" {
  tab = open_sheet(["x 9/0 0/9 x x", "1/0 0/0 0/0 0/0 0/1", "2/0 0/2 x x x"])
  tab.click("Edit stops")
  tab.click("Remove B")
  expect tab.is_visible("B wasn't removed, since T1, T3 would serve fewer than two stops.")
  tab.click("Remove C")
  expect tab.is_visible("C wasn't removed, since T1 would serve fewer than two stops.")
  tab.click("Done")
  expect stop_names(tab) == ["A", "B", "C", "D", "E"] and tab.is_disabled("Undo")
}

test "a trip serves a new stop between its own, and not one beyond them" {
  tab = open_sheet(["x 9/0 0/9 x x"])
  tab.click("Edit stops")
  for stop in ["B", "C", "D"] { tab.click("Add a stop before {stop}") }
  tab.click("Done")
  expect stop_names(tab) == ["A", "Stop 2", "B", "Stop 4", "C", "Stop 6", "D", "E"]
  expect served_stops(tab) == "B, Stop 4, C"
  expect verdicts(tab) == ["Balances"]
}

test "a trip's last stop is removed after a question, with the head count at its new last" {
  tab = open_sheet([each("12/0 6/4=14 0/14 x x", "12/0 6/4=14 -/- x x")])
  tab.click("Edit stops")
  tab.click("Remove C")
  expect tab.is_visible("Remove C and its counts?")
  tab.click("Remove")
  tab.click("Done")
  expect served_stops(tab) == "A, B"
  expect tab.value("T1 head count at B") == "" and tab.value("T1 on at B") == "6"
  expect tab.attribute("T1 head count at B", "readonly") is not none
}
