import test_tabs { BrowserTab, css }
import ./page_helpers {
  four_stop_trip, journeys, journeys_download, journeys_lead, open_sheet, route_lead, rows_of,
}

with test_tabs

// The second trip is corrected to 7 riders, who all go from A to C.
const trips: List<Str> = [four_stop_trip, "5/-=7 0/0 0/7 -/0"]

const first_trip_only = "A → B 4, A → C 2, A → D 4, B → C 1, B → D 2, C → D 5"

test "the journeys add up to the corrected boardings and exits" {
  tab = open_sheet(trips)
  expect journeys(tab) == "A → B 4, A → C 9, A → D 4, B → C 1, B → D 2, C → D 5"
  expect tab.texts(css(".matrix tbody .sum")) == ["17", "3", "5"]
  expect tab.texts(css(".matrix tfoot .sum")) == ["4", "10", "11", "25"]
  expect journeys_lead(tab) == "The most common journey is A → C, with 9 of 25 riders."
}

test "each arc joins its two stops, and is as thick as it has riders" {
  tab = open_sheet(["6/- 0/2 0/0 -/4"])
  expect tab.count(css("#journeys figure path")) == 2
  expect tab.attribute(css(`#journeys path[d="M 0 3 A 0.5 1 0 0 1 1 3"]`), "stroke-width") == "7.0"
  expect tab.attribute(css(`#journeys path[d="M 0 3 A 1.5 3 0 0 1 3 3"]`), "stroke-width") == "14.0"
}

test "picking a stop follows its riders, until it's picked again" {
  tab = open_sheet(trips)
  tab.click("Follow riders from B")
  expect journeys_lead(tab) == "The most common journey from B is B → D, with 2 of 3 riders."
  expect tab.count(css("#journeys .marked")) == 2
  tab.click("Follow riders from B")
  expect tab.count(css("#journeys .marked")) == 0
}

test "one trip can be looked at by itself, for as long as it's usable" {
  tab = open_sheet(trips)
  tab.type("Trips to estimate from", "T2 only")
  expect journeys(tab) == "A → C 7"
  tab.click("Follow riders from C")
  expect journeys_lead(tab) == "Nobody rides from C."
  tab.type("T2 off at D", "")
  expect journeys(tab) == first_trip_only and tab.is_visible("Left out: T2 (unfinished)")
}

test "removing a trip doesn't swap the one that's looked at for another" {
  tab = open_sheet(["1/- -/1", "2/- -/2", "4/- -/4"])
  tab.type("Trips to estimate from", "T2 only")
  tab.click("Remove this trip")
  expect journeys(tab) == "A → B 6"
}

test "a trip can be left out, and with none there's nothing to estimate" {
  tab = open_sheet(trips)
  tab.click("Leave out of the estimates")
  expect journeys(tab) == first_trip_only and tab.is_visible("Left out: T2 (by choice)")
  tab.click("Trip T1")
  tab.click("Leave out of the estimates")
  expect tab.has_text(css("main"), "There's nothing to estimate yet.")
}

test "each number is under the stop that its riders went to" {
  tab = open_sheet(trips)
  expect tab.texts(css(".matrix thead th")) == ["B", "C", "D", "All on"]
  expect tab.texts(css(".matrix tbody th")) == ["A", "B", "C"]
  columns = tab.bounding_boxes(css(".matrix thead th")).map(box => box.x)
  expect tab.bounding_boxes(css(".matrix .heat")).map(box => box.x)
    == [0, 1, 2, 1, 2, 2].map(at => columns[at])
}

test "forty trips of two riders are shared among all four journeys" {
  tab = open_sheet(List.filled(40, "1/0 1/0 0/1 0/1"[..]))
  expect journeys(tab) == "A → C 20, A → D 20, B → C 20, B → D 20"
  expect tab.texts(css(".matrix tbody .sum")) == ["40", "40", "0"]
  expect tab.texts(css(".matrix tfoot .sum")) == ["0", "40", "40", "80"]
  expect journeys_lead(tab) == "The most common journey is A → C, with 20 of 80 riders."
  expect tab.count(css(`#journeys path[stroke-width="14.0"]`)) == 4
  tab.type("First stop", "1")
  expect route_lead(tab) == "Running only B → C strands 60 of 80 riders (75%)."
  tab.type("Trips to estimate from", "T1 only")
  expect journeys(tab) is "A → C 1, B → D 1" | "A → D 1, B → C 1"
}

test "only the trips that remain are shared out" {
  tab = open_sheet(List.filled(12, "2/0 1/0 0/1 0/2"[..]))
  expect journeys(tab) == "A → C 8, A → D 16, B → C 4, B → D 8"
  for trip in ["Trip T1", "Trip T2"] {
    tab.click(trip)
    tab.click("Leave out of the estimates")
  }

  tab.type("T3 off at D", "")
  expect journeys(tab) == "A → C 6, A → D 12, B → C 3, B → D 6"
}

test "many trips' journeys are the same in the download, and after a reload" {
  tab = open_sheet(List.filled(16, "1/0 1/0 1/1 1/1 1/1 0/2"[..]))
  shown = journeys(tab)
  expect shown
    == "A → C 8, A → D 4, A → E 2, A → F 2, B → C 8, B → D 4, B → E 2, B → F 2, "
      + "C → D 8, C → E 4, C → F 4, D → E 8, D → F 8, E → F 16"
  expect rows_of(journeys_download(tab)).join(" ")
    == "A,C,8 A,D,4 A,E,2 A,F,2 B,C,8 B,D,4 B,E,2 B,F,2 C,D,8 C,E,4 C,F,4 D,E,8 D,F,8 E,F,16"
  tab.reload()
  expect journeys(tab) == shown
}

test "riders on different trips aren't mixed" {
  expect journeys(open_sheet(["10/0 0/0 0/10 0/0", "0/0 10/0 0/0 0/10"])) == "A → C 10, B → D 10"
}
