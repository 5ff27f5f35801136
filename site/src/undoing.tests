import test_tabs { open_tab }

with test_tabs

test "Ctrl+Z in a name or the room takes back the whole of the last count" {
  set_time_limit(120s)
  count = "08:10 on at Old Quay"
  tab = open_tab("/")
  tab.click(count)
  for key in ["1", "7", "enter"] { tab.press(key) }
  tab.click(each("Trip name", "Sheet name", "Room on a tram"))
  tab.press("ctrl+z")
  expect tab.value(count) == ""
  tab.press("ctrl+shift+z")
  expect tab.value(count) == "17"
  tab.reload()
  expect tab.value(count) == "17"
}

test "Ctrl+Z takes back what was typed in a name, and then the count before it" {
  count = "06:50 on at Foundry"
  tab = open_tab("/")
  name = tab.value("Sheet name")
  tab.click(count)
  for key in ["1", "2", "5", "enter"] { tab.press(key) }
  tab.click("Sheet name")
  for key in ["end", "a", "b"] { tab.press(key) }
  expect tab.value("Sheet name") == "{name}ab"
  for left in ["125", "9", "9", "9", "9"] {
    tab.press("ctrl+z")
    expect tab.value(count) == left and tab.value("Sheet name") == name
  }
}
