// The keys that move about the grid, and that start and end an entry. Undo's are in undoing.tests.
import random
import test_tabs { open_tab }
import ./page_helpers { count_fields, drop, open_sheet, verdicts }

with test_tabs

// A spreadsheet of three rows and three columns. `typed` is the entry that isn't finished yet.
data Model {
  cells: List<Text>,
  earlier: List<List<Text>> = [],
  row: Int = 0,
  column: Int = 0,
  typed: Text = "",
}

fn Model.shown(self) -> List<Text> {
  var cells = @cells
  if not @typed.is_empty() { cells[3 * @row + @column] = @typed }
  cells
}

fn Model.finish(edit self) {
  if @shown() != @cells { @earlier.push(@cells) }
  @cells = @shown()
  @typed = ""
}

fn Model.press(edit self, key: Str) {
  if key is not "escape" { @finish() }
  @typed = ""
  match key {
    "up" => @row = max(@row - 1, 0)
    "down" => @row = min(@row + 1, 2)
    "left" => @column = max(@column - 1, 0)
    "right" => @column = min(@column + 1, 2)
    "home" => @column = 0
    "ctrl+z" => @cells = @earlier.pop() else return
    else => {}
  }
}

test "the arrows move across trips, and stop at the grid's edges" {
  tab = open_sheet(["5/- -/5", "7/- -/7"])
  tab.click("T1 on at A")
  for key in ["up", "left", "right", "right", "right", "down", "down"] { tab.press(key) }
  expect tab.is_focused("T2 on at B") and tab.attribute("Trip T2", "aria-pressed") == "true"
}

test "Enter goes down a column and on to the next, and typing replaces a count" {
  tab = open_sheet(["5/- -/5"])
  tab.click("T1 on at A")
  for key in ["1", "2", "enter", "enter", "enter", "9"] { tab.press(key) }
  expect tab.value("T1 on at A") == "12" and tab.value("T1 off at B") == "9"
  tab.press("shift+enter")
  expect tab.is_focused("T1 off at A")
}

test "Page Down and Page Up go ten stops, as far as the line's end, and Ctrl+Home to the first count" {
  tab = open_tab("/")
  rows = List.filled_by(25, stop => "S{stop + 1},0,0")
  drop(tab, "Long.csv", "Stop,T1 on,T1 off\n{rows.join("\n")}")
  tab.click("T1 off at S1")
  for (key, stop) in [("pagedown", 11), ("pagedown", 21), ("pagedown", 25), ("pageup", 15)] {
    tab.press(key)
    expect tab.is_focused("T1 off at S{stop}")
  }

  tab.press_in("T1 off at S11", "ctrl+home")
  expect tab.is_focused("T1 on at S1")
}

test "Tab stays with one trip" {
  tab = open_sheet(["5/- -/5", "7/- -/7"])
  tab.click("T1 head count at A")
  tab.press("tab")
  expect tab.is_focused("T1 on at B")
}

test "Escape takes back what was typed" {
  tab = open_sheet(["5/- -/5"])
  tab.type("T1 on at A", "77")
  tab.press("escape")
  expect tab.value("T1 on at A") == "5" and verdicts(tab) == ["Balances"]
}

test "a count that's typed again after Escape replaces the old one" {
  tab = open_sheet(["5/- -/5"])
  tab.click("T1 on at A")
  for key in ["7", "escape", "8"] { tab.press(key) }
  expect tab.value("T1 on at A") == "8"
}

test "whatever was pressed last, the next count that's typed replaces the one that's there" {
  set_time_limit(120s)
  var rng = random.new(each(1, 2))
  tab = open_sheet(["5/1=4 3/2=5 1/6"])
  var model = Model { cells: ["5", "1", "4", "3", "2", "5", "1", "6", ""] }
  keys = ["up", "down", "left", "right", "home", "escape", "ctrl+z", "paste"]
  tab.click("T1 on at A")
  for _ in 0..40 {
    is_open = (model.row, model.column) != (2, 2)
    for _ in 0..rng.below(3) {
      digit = "{1 + rng.below(9)}"
      tab.press(digit)
      if is_open { model.typed += digit }
    }

    key = keys[rng.below(keys.size)]
    if key != "paste" {
      tab.press(key)
      model.press(key)
    } else if is_open {
      // A spreadsheet ends even one cell with a line break.
      tab.paste(count_fields(1)[3 * model.row + model.column], "40\n")
      model.finish()
      model.typed = "40"
      model.finish()
    }

    expect count_fields(1).map(field => tab.value(field)) == model.shown()
  }
}
