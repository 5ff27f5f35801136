// Undo and Redo, by their keys and their buttons. Other keyboard layouts and the browser's menus
// are in test/undo.py.
import random
import test_tabs { css, open_tab }
import ./page_helpers { count_fields, messages, open_sheet, verdicts }

with test_tabs

test "the keys typed in one field are one step to undo" {
  tab = open_sheet(["5/- -/5"])
  tab.type("T1 on at A", "1")
  tab.type("T1 on at A", "12")
  tab.type("T1 off at B", "")
  tab.click("Undo")
  expect tab.value("T1 on at A") == "12" and tab.value("T1 off at B") == "5"
  tab.click("Undo")
  expect tab.value("T1 on at A") == "5" and tab.is_disabled("Undo")
  tab.click("Redo")
  expect tab.value("T1 on at A") == "12"
}

test "Ctrl+Z undoes the sheet's last change, from inside any count" {
  tab = open_sheet(["5/- -/5"])
  tab.type("T1 on at A", "9")
  tab.type("T1 off at B", "x")
  tab.press("ctrl+z")
  expect tab.value("T1 on at A") == "9" and tab.value("T1 off at B") == "5"
  tab.press("ctrl+z")
  expect tab.value("T1 on at A") == "5"
  tab.press("ctrl+shift+z")
  expect tab.value("T1 on at A") == "9"
}

test "Ctrl+Z takes back just one count from the last stop's Heads, where Enter can lead" {
  tab = open_sheet(["5/- -/5"])
  tab.type("T1 on at A", "7")
  tab.type("T1 off at B", "8")
  tab.press_in("T1 head count at B", "ctrl+z")
  expect tab.value("T1 on at A") == "7" and tab.value("T1 off at B") == "5"
}

test "Ctrl+Z works outside the grid too" {
  tab = open_sheet(["5/- -/5", "2/- -/2"])
  tab.click("Remove this trip")
  tab.press("ctrl+z")
  expect verdicts(tab).size == 2
  tab.press("ctrl+shift+z")
  expect verdicts(tab).size == 1
}

test "Ctrl+Z in a name or the room takes back the whole of the last count" {
  set_time_limit(120s)
  count = "08:10 on at Old Quay"
  tab = open_tab("/")
  tab.click(count)
  for key in ["1", "7", "enter"] { tab.press(key) }
  tab.click(each("Trip name", "Sheet name", "Room on a tram"))
  tab.press("ctrl+z")
  expect tab.value(count) == ""
  tab.press("ctrl+shift+z")
  expect tab.value(count) == "17"
  tab.reload()
  expect tab.value(count) == "17"
}

test "Ctrl+Z takes back what was typed in a name, and then the count before it" {
  count = "06:50 on at Foundry"
  tab = open_tab("/")
  name = tab.value("Sheet name")
  tab.click(count)
  for key in ["1", "2", "5", "enter"] { tab.press(key) }
  tab.click("Sheet name")
  for key in ["end", "a", "b"] { tab.press(key) }
  expect tab.value("Sheet name") == "{name}ab"
  for left in ["125", "9", "9", "9", "9"] {
    tab.press("ctrl+z")
    expect tab.value(count) == left and tab.value("Sheet name") == name
  }
}

test "a room that's being typed is a step of its own, and text that isn't a count goes first" {
  (room, count) = ("Room on a tram", "06:50 on at Foundry")
  tab = open_tab("/")
  tab.type(room, "80")
  tab.press("ctrl+z")
  expect tab.value(room) == "120"
  tab.type(count, "x")
  tab.press("ctrl+shift+z")
  expect tab.value(count) == "9" and tab.value(room) == "120" and messages(tab) == ""
  tab.press("ctrl+shift+z")
  expect tab.value(count) == "9" and tab.value(room) == "80"
}

test "Undo's and Redo's keys take one step, from every count and every kind of control" {
  set_time_limit(120s)
  tab = open_sheet(["5/- 0/0 -/5"])
  for count in ["1", "2", "3"] {
    tab.type("T1 on at A", count)
    tab.press("enter")
  }

  controls: List<Text> = [
    "Help",
    "Sheet name",
    "Trip T1",
    "Trip name",
    "Leave out of the estimates",
    "Starts at",
    "Ends at",
    "Skips",
    "Trips to estimate from",
    "Room on a tram",
    "Last stop",
  ]
  for target in count_fields(1) + controls {
    tab.focus(target)
    for (key, count) in [("ctrl+z", "2"), ("ctrl+z", "1"), ("ctrl+shift+z", "2"), ("ctrl+y", "3")] {
      tab.press(key)
      expect (target, tab.value("T1 on at A")) == (target, count)
    }
  }
}

// Both tabs get the same typing, and the last of it may be unfinished. Then one gets Undo's or
// Redo's keys, and the other its button.
test "the keys do just what the buttons do, whatever has been typed and wherever" {
  set_time_limit(120s)
  var rng = random.new(each(1, 2))
  fields = [
    css("#count-0-0-boardings"),
    css("#count-0-1-exits"),
    "Sheet name",
    "Trip name",
    "Room on a tram",
    "Skips",
  ]
  (by_keys, by_buttons) = (open_tab("/"), open_tab("/", browser: "another"))
  for _ in 0..15 {
    (field, text) = (fields[rng.below(fields.size)], "{100 + rng.below(900)}")
    is_finished = rng.below(2) == 0
    for tab in [by_keys, by_buttons] {
      tab.type(field, text)
      if is_finished { tab.focus("Help") }
    }

    if is_finished { by_keys.focus(fields[rng.below(fields.size)]) }
    for _ in 0..rng.below(4) {
      (key, button) = if rng.below(3) > 0 { ("ctrl+z", "Undo") } else { ("ctrl+shift+z", "Redo") }
      by_keys.press(key)
      by_buttons.focus("Help")
      if by_buttons.is_enabled(button) { by_buttons.click(button) }
      expect fields[..5].map(it => by_keys.value(it)) == fields[..5].map(it => by_buttons.value(it))
    }
  }
}
