import test_tabs { BrowserTab, css, open_blank_tab }
import ./page_helpers {
  five_stop_trip, four_stop_trip, journeys, journeys_download, journeys_lead, mapped, open_sheet,
  rows_of,
}

with test_tabs

test "the table, the most common journey and the riders to follow go by places" {
  tab = open_sheet([five_stop_trip])
  expect journeys(tab) == "A → B 4, A → D 6, A → E 2, B → D 6, B → E 2, C → D 3, C → E 1"
  tab.click("Join B to C")
  expect journeys(tab) == "A → B–C 4, A → D 6, A → E 2, B–C → D 9, B–C → E 3"
  expect tab.texts(css(".matrix tbody .sum")) == ["12", "12", "0"]
  expect tab.texts(css(".matrix tfoot .sum")) == ["4", "15", "5", "24"]
  expect journeys_lead(tab) == "The most common journey is B–C → D, with 9 of 24 riders."
  tab.click("Follow riders from B–C")
  expect journeys_lead(tab) == "The most common journey from B–C is B–C → D, with 9 of 12 riders."
  expect tab.count(css("#journeys .marked")) == 2
  tab.click("Follow riders from B–C")
  expect tab.count(css("#journeys .marked")) == 0
}

test "the arcs and their map go by places" {
  tab = open_sheet([five_stop_trip])
  tab.click("Join B to C")
  expect mapped(tab) == "A B–C D E" and tab.count(css("#journeys figure path")) == 5
  expect tab.attribute(css(`#journeys path[d="M 1 3 A 0.5 1 0 0 1 2 3"]`), "stroke-width") == "14.0"
  expect tab.attribute(css(`#journeys path[d="M 1 3 A 1 2 0 0 1 3 3"]`), "stroke-width") == "4.7"
}

test "there can be several joined places, and each is separated by itself" {
  tab = open_sheet([five_stop_trip])
  for step in ["Join B to C", "Join D to E"] { tab.click(step) }
  expect journeys(tab) == "A → B–C 4, A → D–E 8, B–C → D–E 12"
  expect rows_of(journeys_download(tab)) == ["A,B–C,4", "A,D–E,8", "B–C,D–E,12"]
  tab.click("Separate B from C")
  expect journeys(tab) == "A → B 4, A → D–E 8, B → D–E 8, C → D–E 4"
}

test "a place of three stops is named after its first and last" {
  tab = open_sheet(["6/0 3/0 3/0 0/8 0/4"])
  for step in ["Join A to B", "Join B to C"] { tab.click(step) }
  expect journeys(tab) == "A–C → D 8, A–C → E 4"
  tab.click("Separate A from B")
  expect journeys(tab) == "A → D 4, A → E 2, B–C → D 4, B–C → E 2"
}

test "a join that would leave one place is refused, with a message" {
  tab = open_sheet([four_stop_trip])
  for step in ["Join A to B", "Join C to D", "Join B to C"] { tab.click(step) }
  expect tab.is_visible("B wasn't joined to C, since the journeys need at least two places.")
  expect mapped(tab) == "A–B C–D" and tab.is_visible("Join B to C")
}

test "riders within a place are in the table and the download, even at either end of the line" {
  tab = open_sheet([four_stop_trip])
  for step in ["Join A to B", "Join C to D"] { tab.click(step) }
  expect journeys(tab) == "A–B → A–B 4, A–B → C–D 9, C–D → C–D 5"
  expect tab.texts(css(".matrix tbody .sum")) == ["13", "5"]
  expect tab.texts(css(".matrix tfoot .sum")) == ["4", "14", "18"]
  expect rows_of(journeys_download(tab)) == ["A–B,A–B,4", "A–B,C–D,9", "C–D,C–D,5"]
  tab.click("Follow riders from C–D")
  expect journeys_lead(tab) == "The most common journey from C–D is within C–D, with 5 of 5 riders."
}

test "riders within a place are a ring above it, as thick as it has riders" {
  tab = open_sheet([four_stop_trip])
  expect tab.count(css("#journeys circle")) == 0
  for step in ["Join A to B", "Join C to D", "Follow riders from C–D"] { tab.click(step) }
  expect tab.count(css("#journeys figure path")) == 1
  expect tab.attribute(css("#journeys circle:not(.marked)"), "stroke-width") == "6.2"
  expect tab.attribute(css("#journeys circle.marked"), "stroke-width") == "7.8"
  stops = tab.bounding_boxes(css("#journeys .line-map li"))
  for at, ring in tab.bounding_boxes(css("#journeys circle")) {
    expect (ring.x + ring.width / 2.0 - stops[at].x).abs() < 1.0
  }
}

test "each number is under the place that its riders went to" {
  (join, cells) = each(
    ("Join A to B", [0, 1, 2, 2].list()),
    ("Join B to C", [0, 1, 0, 1].list()),
    ("Join C to D", [0, 1, 1, 1].list()),
  )
  tab = open_sheet([four_stop_trip])
  tab.click(join)
  columns = tab.bounding_boxes(css(".matrix thead th")).map(box => box.x)
  expect tab.bounding_boxes(css(".matrix .heat")).map(box => box.x) == cells.map(at => columns[at])
}

test "the riders who are followed stay the same as other stops are joined" {
  tab = open_sheet([five_stop_trip])
  tab.click("Follow riders from C")
  tab.click("Join A to B")
  expect journeys_lead(tab) == "The most common journey from C is C → D, with 3 of 4 riders."
  tab.click("Join B to C")
  expect journeys_lead(tab) == "The most common journey from A–C is A–C → D, with 15 of 24 riders."
}

test "stops are joined and separated by keyboard alone, and the focus stays put" {
  tab = open_sheet([five_stop_trip])
  tab.focus("Trips to estimate from")
  for key in ["tab", "tab", "enter", "tab", "space"] { tab.press(key) }
  expect mapped(tab) == "A B–D E" and tab.is_focused("Separate C from D")
  for key in ["shift+tab", "space"] { tab.press(key) }
  expect mapped(tab) == "A B C–D E" and tab.is_focused("Join B to C")
}

test "stops are joined by touch on a phone, and a long name doesn't widen the page" {
  tab = open_blank_tab()
  tab.add_touch_screen()
  tab.resize(360, 740)
  tab.visit("/")
  long_name = "Unbroken".repeat(12)
  tab.click("Edit stops")
  tab.type("Name of stop 2", long_name)
  tab.click("Done")
  tab.tap("Join Heron Park to {long_name}")
  expect mapped(tab).starts_with("Heron Park–{long_name} Orchard Row")
  expect not tab.overflows_horizontally(css("html"))
  for box in tab.bounding_boxes(css(".joins button")) {
    expect box.width >= 32.0 and box.height >= 32.0
  }

  tab.tap("Separate Heron Park from {long_name}")
  expect mapped(tab).starts_with("Heron Park {long_name} Orchard Row")
}
