// A hurried planner's drags, double clicks and held presses change only what they're meant to.
import random
import test_tabs { css }
import ./page_helpers { count_fields, open_sheet }

with test_tabs

test "nothing that's done with the mouse alone among the fields changes the sheet" {
  set_time_limit(120s)
  tab = open_sheet(["15/1=14 3/4=13 2/15", "7/2=6 8/9=5 1/6"])
  tab.type("Sheet name", "Hill Line")
  saved = tab.stored(:unsent, "sheet") else panic("a change is saved")
  targets = count_fields(2) + ["Sheet name", "Trip name"]
  var rng = random.new(1)
  for count in count_fields(2) {
    other = targets[rng.below(targets.size)]
    tab.click(count)
    tab.drag(count, other)
    tab.double_click(count)
    tab.drag(other, count)
    tab.scroll_by(count, 0.0, 1.0)
    expect tab.stored(:unsent, "sheet") == saved
  }
}

test "one press removes one trip or one stop, even if it's doubled or held" {
  set_time_limit(120s)

  // With this many stops, the button doesn't move and nothing covers it after the first press.
  (button, blank_stops, trips, rows) = each(("Remove this trip", 4, 8, 6), ("Remove C", 20, 9, 21))
  tab = open_sheet(List.filled(9, "5/- {"-/- ".repeat(blank_stops)}-/5"[..]))
  if button == "Remove C" { tab.click("Edit stops") }
  if each("doubled", "held") == "doubled" {
    tab.double_click(button)
  } else {
    tab.focus(button)
    tab.key_down("enter")
    tab.key_repeat("enter")
    tab.key_up("enter")
  }

  expect tab.count(css(".counts .trip")) == trips and tab.count(css(".counts tbody tr")) == rows
}

test "dragging from one count to another changes neither" {
  tab = open_sheet(["15/- 3/4 -/5"])
  tab.drag("T1 on at A", "T1 off at B")
  expect tab.value("T1 on at A") == "15" and tab.value("T1 off at B") == "4"
}
