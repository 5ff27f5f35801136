// Uses the page as a hurried planner would, beside a plain account of what each press should do.
import random
import test_tabs { BrowserTab, css }
import ./page_helpers { open_sheet }

with test_tabs

const stops: List<Str> = ["A", "B", "C"]
const measures: List<Str> = ["on", "off", "head count"]

// The grid's fields, a stop at a time.
fn fields(trips: Int) -> List<Text> {
  width = 3 * trips
  List.filled_by(stops.size * width, at => {
    "T{at % width / 3 + 1} {measures[at % 3]} at {stops[at / width]}"
  })
}

test "nothing that's done with the mouse alone among the fields changes the sheet" {
  set_time_limit(120s)
  tab = open_sheet(["15/1=14 3/4=13 2/15", "7/2=6 8/9=5 1/6"])
  tab.type("Sheet name", "Hill Line")
  saved = tab.stored(:unsent, "sheet") else panic("a change is saved")
  targets = fields(2) + ["Sheet name", "Trip name"]
  var rng = random.new(1)
  for count in fields(2) {
    other = targets[rng.below(targets.size)]
    tab.click(count)
    tab.drag(count, other)
    tab.double_click(count)
    tab.drag(other, count)
    tab.scroll_by(count, 0.0, 1.0)
    expect tab.stored(:unsent, "sheet") == saved
  }
}

test "Undo's and Redo's keys take one step, from every count and every kind of control" {
  set_time_limit(120s)
  tab = open_sheet(["5/- 0/0 -/5"])
  for count in ["1", "2", "3"] {
    tab.type("T1 on at A", count)
    tab.press("enter")
  }

  controls: List<Text> = [
    "Help",
    "Sheet name",
    "Trip T1",
    "Trip name",
    "Leave out of the estimates",
    "Starts at",
    "Ends at",
    "Skips",
    "Trips to estimate from",
    "Room on a tram",
    "Last stop",
  ]
  for target in fields(1) + controls {
    tab.focus(target)
    for (key, count) in [("ctrl+z", "2"), ("ctrl+z", "1"), ("ctrl+shift+z", "2"), ("ctrl+y", "3")] {
      tab.press(key)
      expect (target, tab.value("T1 on at A")) == (target, count)
    }
  }
}

// A spreadsheet of three rows and three columns. `typed` is the entry that isn't finished yet.
data Model {
  cells: List<Text>,
  earlier: List<List<Text>> = [],
  row: Int = 0,
  column: Int = 0,
  typed: Text = "",
}

fn Model.shown(self) -> List<Text> {
  var cells = @cells
  if not @typed.is_empty() { cells[3 * @row + @column] = @typed }
  cells
}

fn Model.finish(edit self) {
  if @shown() != @cells { @earlier.push(@cells) }
  @cells = @shown()
  @typed = ""
}

fn Model.press(edit self, key: Str) {
  if key is not "escape" { @finish() }
  @typed = ""
  match key {
    "up" => @row = max(@row - 1, 0)
    "down" => @row = min(@row + 1, 2)
    "left" => @column = max(@column - 1, 0)
    "right" => @column = min(@column + 1, 2)
    "home" => @column = 0
    "ctrl+z" => @cells = @earlier.pop() else return
    else => {}
  }
}

test "whatever was pressed last, the next count that's typed replaces the one that's there" {
  set_time_limit(120s)
  var rng = random.new(each(1, 2))
  tab = open_sheet(["5/1=4 3/2=5 1/6"])
  var model = Model { cells: ["5", "1", "4", "3", "2", "5", "1", "6", ""] }
  keys = ["up", "down", "left", "right", "home", "escape", "ctrl+z", "paste"]
  tab.click("T1 on at A")
  for _ in 0..40 {
    is_open = (model.row, model.column) != (2, 2)
    for _ in 0..rng.below(3) {
      digit = "{1 + rng.below(9)}"
      tab.press(digit)
      if is_open { model.typed += digit }
    }

    key = keys[rng.below(keys.size)]
    if key != "paste" {
      tab.press(key)
      model.press(key)
    } else if is_open {
      // A spreadsheet ends even one cell with a line break.
      tab.paste(fields(1)[3 * model.row + model.column], "40\n")
      model.finish()
      model.typed = "40"
      model.finish()
    }

    expect fields(1).map(field => tab.value(field)) == model.shown()
  }
}

test "one press removes one trip or one stop, even if it's doubled or held" {
  set_time_limit(120s)

  // With this many stops, the button doesn't move and nothing covers it after the first press.
  (button, blank_stops, trips, rows) = each(("Remove this trip", 4, 8, 6), ("Remove C", 20, 9, 21))
  tab = open_sheet(List.filled(9, "5/- {"-/- ".repeat(blank_stops)}-/5"[..]))
  if button == "Remove C" { tab.click("Edit stops") }
  if each("doubled", "held") == "doubled" {
    tab.double_click(button)
  } else {
    tab.focus(button)
    tab.key_down("enter")
    tab.key_repeat("enter")
    tab.key_up("enter")
  }

  expect tab.count(css(".counts .trip")) == trips and tab.count(css(".counts tbody tr")) == rows
}
