// Uses the page as a hurried planner would, beside a plain account of what each press should do.
import random
import test_tabs { BrowserTab, css }
import ./page_helpers { open_sheet }

with test_tabs

const stops: List<Str> = ["A", "B", "C"]
const measures: List<Str> = ["on", "off", "head count"]

// The grid's fields, a stop at a time.
fn fields(trips: Int) -> List<Text> {
  width = 3 * trips
  List.filled_by(stops.size * width, at => {
    "T{at % width / 3 + 1} {measures[at % 3]} at {stops[at / width]}"
  })
}

test "nothing that's done with the mouse alone among the fields changes the sheet" {
  set_time_limit(120s)
  tab = open_sheet(["15/1=14 3/4=13 2/15", "7/2=6 8/9=5 1/6"])
  saved = tab.stored(:local, "sheet")
  targets = fields(2) + ["Sheet name", "Trip name"]
  var rng = random.new(1)
  for count in fields(2) {
    other = targets[rng.below(targets.size)]
    tab.click(count)
    tab.drag(count, other)
    tab.double_click(count)
    tab.drag(other, count)
    tab.scroll_by(count, 0.0, 1.0)
    expect tab.stored(:local, "sheet") == saved
  }
}

test "Undo's and Redo's keys take one step, from every count and every kind of control" {
  set_time_limit(120s)
  tab = open_sheet(["5/- 0/0 -/5"])
  for count in ["1", "2", "3"] {
    tab.type("T1 on at A", count)
    tab.press("enter")
  }

  controls: List<Text> = [
    "Help",
    "Trip T1",
    "Leave out of the estimates",
    "Trips to estimate from",
    "Last stop",
  ]
  for target in fields(1) + controls {
    tab.focus(target)
    for (key, count) in [
      ("ctrl+z", "2"), ("ctrl+z", "1"), ("ctrl+shift+z", "2"), ("ctrl+shift+z", "3"),
    ] {
      tab.press(key)
      expect (target, tab.value("T1 on at A")) == (target, count)
    }
  }
}
