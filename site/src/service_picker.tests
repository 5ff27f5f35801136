import test_tabs { BrowserTab, css, open_blank_tab }
import ./page_helpers { open_sheet, served_stops, verdicts }

with test_tabs

// What the controls say, as the first stop's number, the last's, and the skipped stops.
fn picked(tab: BrowserTab) -> List<Text> {
  [tab.value("Starts at"), tab.value("Ends at")]
    + tab.texts(css(".service .chip")).map(chip => chip.replace(" ×", ""))
}

fn skip(tab: BrowserTab, stop: Str) {
  tab.click("Skips")
  tab.click(css(".service [role=option]", text: stop))
}

test "a trip's stops are picked in its panel, saved, and undone one at a time" {
  tab = open_sheet(["-/- 8/0 -/- 0/8 -/-"])
  tab.type("Starts at", "B")
  tab.type("Ends at", "D")
  skip(tab, "C")
  expect served_stops(tab) == "B, D"
    and verdicts(tab) == ["Balances"]
    and picked(tab) == ["1", "3", "C"]
  for stops in ["B, C, D", "B, C, D, E", "A, B, C, D, E"] {
    tab.click("Undo")
    expect served_stops(tab) == stops
  }

  expect picked(tab) == ["0", "4"]
  for _ in 0..3 { tab.click("Redo") }
  tab.reload()
  expect served_stops(tab) == "B, D" and picked(tab) == ["1", "3", "C"]
}

test "a choice that would strand a head count is refused by its stop, until that's cleared" {
  tab = open_sheet(["20/0 10/5 0/0=25 5/10 0/20"])
  way = each("Skips", "Ends at", "Starts at")
  if way == "Skips" {
    skip(tab, "C")
  } else {
    tab.type(way, if way == "Ends at" { "C" } else { "D" })
  }

  expect tab.has_text(css(".toasts"), "The stops of T1 weren't changed. It has a head count at C,")
  expect served_stops(tab) == "A, B, C, D, E"
    and picked(tab) == ["0", "4"]
    and tab.is_disabled("Undo")
  expect tab.value("T1 head count at C") == "25"
  tab.type("T1 head count at C", "")
  skip(tab, "C")
  expect served_stops(tab) == "A, B, D, E" and tab.value("T1 on at C") == "0"
  tab.paste("T1 on at C", "0\t0\t25")
  expect tab.has_text(css(".toasts"), "It has a head count at C, which T1 doesn't serve.")
  tab.click("Undo")
  expect served_stops(tab) == "A, B, C, D, E" and tab.value("T1 head count at C") == ""
}

test "a trip can't be left with fewer than two stops" {
  tab = open_sheet(["x 5/0 0/5 x"])
  (control, stop) = each(("Starts at", "C"), ("Starts at", "D"), ("Ends at", "B"), ("Ends at", "A"))
  tab.type(control, stop)
  expect tab.has_text(css(".toasts"), "It needs two stops, so it has to start before it ends.")
  expect served_stops(tab) == "B, C" and picked(tab) == ["1", "2"]
}

test "moving an end outward serves the stops that it adds, and keeps those that were skipped" {
  tab = open_sheet(["x x 5/0 x 0/5 x"])
  tab.type("Starts at", "A")
  expect served_stops(tab) == "A, B, C, E"
  tab.type("Ends at", "D")
  expect served_stops(tab) == "A, B, C, D" and tab.value("T1 off at E") == "5"
}

test "only the chosen trip's stops change, and a new trip serves every stop" {
  tab = open_sheet(["5/0 0/0 0/5", "x 2/0 0/2"])
  tab.click("Trip T2")
  expect picked(tab) == ["1", "2"]
  tab.click("Trip T1")
  tab.type("Ends at", "B")
  tab.click("Add trip")
  expect picked(tab) == ["0", "2"] and tab.count(css(".count.unserved")) == 6
}

test "the stops are picked, and taken back, by keyboard alone" {
  tab = open_sheet(["5/0 0/0 0/0 0/0 0/0 0/5"])
  tab.focus("Starts at")
  for key in ["down", "tab", "up", "tab", "d", "down", "enter"] { tab.press(key) }
  expect served_stops(tab) == "B, C, E"
  tab.press("ctrl+z")
  expect served_stops(tab) == "B, C, D, E"
  tab.press("ctrl+shift+z")
  expect served_stops(tab) == "B, C, E"
  tab.press("backspace")
  expect served_stops(tab) == "B, C, D, E"
}

test "the stops are picked by touch on a phone, and a long name doesn't widen the page" {
  tab = open_blank_tab()
  tab.add_touch_screen()
  tab.resize(360, 740)
  tab.visit("/")
  long_name = "Unbroken".repeat(12)
  tab.click("Edit stops")
  tab.type("Name of stop 3", long_name)
  tab.click("Done")
  tab.type("Starts at", "Millbrook")
  tab.tap("Skips")
  tab.tap(css(".service [role=option]", text: long_name))
  expect picked(tab) == ["1", "9", long_name] and not tab.overflows_horizontally(css("html"))
  tab.tap(css(".service .chip-remove"))
  expect picked(tab) == ["1", "9"]
}
