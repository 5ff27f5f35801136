import test_tabs { BrowserTab }
import ./page_helpers { open_sheet, stop_names, verdicts }

with test_tabs

fn start_a_list(tab: BrowserTab) {
  tab.click("New")
  tab.click("Blank sheet…")
  tab.type("Line and direction", "Hill Line")
  tab.type("Stops, one to a line", "Foot\nMill\nSummit")
}

test "a new sheet is started from a list of stops, and can be undone" {
  tab = open_sheet(["5/- -/5"])
  tab.click("New")
  tab.click("Blank sheet…")
  tab.type("Line and direction", "Hill Line")
  tab.type("Stops, one to a line", " Foot \n\n")
  tab.click("Start counting")
  expect tab.is_visible("A line needs from 2 to 60 stops, and this has 1.")
  tab.type("Stops, one to a line", " Foot \n\nSummit\n")
  tab.click("Start counting")
  expect tab.value("Sheet name") == "Hill Line" and tab.value("Trip 1 on at Foot") == ""
  expect verdicts(tab) == ["No counts yet"]
  tab.click("Undo")
  expect tab.value("T1 on at A") == "5"
}

test "the way back has the same stops in reverse, even one with no name" {
  tab = open_sheet(["5/- 0/0 -/5"])
  tab.click("Edit stops")
  tab.type("Name of stop 2", "")
  tab.click("Done")
  tab.click("New")
  tab.click("Blank sheet…")
  tab.click("Use this sheet's stops, in reverse")
  tab.click("Start counting")
  expect stop_names(tab) == ["C", "Stop 2", "A"]
}

test "a list of stops that's being typed is still there after Escape" {
  tab = open_sheet(["5/- -/5"])
  start_a_list(tab)
  tab.press("escape")
  tab.click("New")
  tab.click("Blank sheet…")
  expect tab.value("Stops, one to a line") == "Foot\nMill\nSummit"
}

test "a list of stops is kept until it starts a sheet, or its owner agrees to lose it" {
  set_time_limit(120s)
  tab = open_sheet(["5/- -/5"])
  start_a_list(tab)
  way_back = "Use this sheet's stops, in reverse"
  (presses, kept_name, kept_stops) = each(
    ("Cancel", "Hill Line", "Foot\nMill\nSummit"),
    ("{way_back}|Keep mine", "Hill Line", "Foot\nMill\nSummit"),
    ("{way_back}|Replace", "Hill Line", "B\nA"),
    ("Start counting", "", ""),
  )
  for button in presses.split('|') { tab.click(button) }
  if not tab.is_visible("Start counting") {
    tab.click("New")
    tab.click("Blank sheet…")
  }

  expect tab.value("Line and direction") == kept_name
  expect tab.value("Stops, one to a line") == kept_stops
}
