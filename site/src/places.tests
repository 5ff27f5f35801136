import json
import random
import test_tabs { BrowserTab, css }
import ./helpers { sheet_of }
import ./page_helpers {
  counts_download, drop, finding, finding_detail, five_stop_trip, journeys, journeys_download,
  mapped, open_sheet, rows_of, stop_names,
}

with test_tabs

test "joins stay through a choice of trips, an edit and its Undo" {
  tab = open_sheet([five_stop_trip, "x 5/0 x 0/5 x"])
  tab.click("Join B to C")
  expect journeys(tab) == "A → B–C 4, A → D 6, A → E 2, B–C → D 14, B–C → E 3"
  tab.type("Trips to estimate from", "T2 only")
  expect journeys(tab) == "B–C → D 5"
  tab.type("T2 on at B", "7")
  tab.type("T2 off at D", "7")
  expect journeys(tab) == "B–C → D 7"
  tab.click("Undo")
  expect tab.value("T2 on at B") == "7" and tab.value("T2 off at D") == "5"
  expect mapped(tab) == "A B–C D E"
}

test "joins outlast a moment with nothing to estimate" {
  tab = open_sheet([five_stop_trip])
  tab.click("Join B to C")
  tab.type("T1 off at E", "")
  expect tab.count(css("#journeys")) == 0
  tab.type("T1 off at E", "5")
  expect mapped(tab) == "A B–C D E"
}

test "a join isn't saved, and isn't a step to undo" {
  tab = open_sheet([five_stop_trip])
  tab.type("T1 on at A", "13")
  tab.click("Undo")
  saved = tab.stored(:unsent, "sheet")
  tab.click("Join B to C")
  expect tab.stored(:unsent, "sheet") == saved
  expect tab.is_disabled("Undo") and not tab.is_disabled("Redo")
}

// All that joining has to leave alone.
fn other_results(tab: BrowserTab) -> List<Text> {
  tab.texts(css(".findings, #counts, #crowding, #shortening"))
    + [counts_download(tab).text(), "{tab.count(css("#shortening path"))} arcs"]
}

test "a join changes nothing outside the journeys" {
  tab = open_sheet([five_stop_trip])
  before = other_results(tab)
  tab.click("Join B to C")
  expect other_results(tab) == before and stop_names(tab).size == 5
  expect finding(tab, "Most crowded stretch") == "C → D"
  expect finding(tab, "Stranded by a shorter route") == "5 riders"
  expect finding_detail(tab, "Most crowded stretch") == "20.0 a tram: 20 riders on 1 tram"
  expect finding_detail(tab, "Stranded by a shorter route") == "if it's A → D"
}

test "a place takes its stop's new name, and is gone after a reload or a new stop" {
  tab = open_sheet([five_stop_trip])
  tab.click("Join B to C")
  tab.click("Edit stops")
  tab.type("Name of stop 3", "")
  expect mapped(tab) == "A B–Stop 3 D E"
  tab.type("Name of stop 3", "Central")
  expect mapped(tab) == "A B–Central D E"
  if each(true, false) {
    tab.reload()
    expect mapped(tab) == "A B Central D E"
  } else {
    tab.click("Add a stop at the end")
    tab.click("Done")
    tab.type("T1 off at Stop 6", "0")
    expect mapped(tab) == "A B Central D E Stop 6"
  }
}

test "removing a stop clears the joins, as does its Undo, which doesn't bring the old ones back" {
  tab = open_sheet(["12/0 8/4 4/0 -/- 0/20"])
  for step in ["Join B to C", "Edit stops", "Remove D", "Done"] { tab.click(step) }
  expect mapped(tab) == "A B C E"
  if each(true, false) { tab.click("Join A to B") }
  tab.click("Undo")
  expect mapped(tab) == "A B C D E"
}

test "opening or starting a sheet clears the joins, even if it has the same stops" {
  tab = open_sheet(["5/0 0/0 0/5"])
  tab.click("Join B to C")
  if each(true, false) {
    drop(tab, "Other.csv", "Stop,X on,X off\nA,2,0\nB,0,0\nC,0,2\n")
    tab.click("Replace")
  } else {
    for step in ["New", "Blank sheet…"] { tab.click(step) }
    tab.type("Stops, one to a line", "A\nB\nC")
    tab.click("Start counting")
    tab.type("Trip 1 on at A", "2")
    tab.type("Trip 1 off at C", "2")
  }

  expect journeys(tab) == "A → C 2"
}

test "another tab's counts keep the joins, and its removing a stop clears them" {
  tab = open_sheet([five_stop_trip])
  tab.click("Join D to E")
  tab.store(:unsent, "sheet", json.encode(sheet_of(["3/0 0/0 0/0 0/0 0/3"])))
  expect journeys(tab) == "A → D–E 3"
  tab.store(:unsent, "sheet", json.encode(sheet_of(["3/0 0/0 0/3"])))
  expect journeys(tab) == "A → C 3"
}

// The name of the place that a stop is in, on a line whose stops are named by letters.
fn place_of(stop: Str, to_next: [Bool]) -> Text {
  var first = Int(stop[0]) - 'A', last = Int(stop[0]) - 'A'
  while first > 0 and to_next[first - 1] { first -= 1 }
  while last < to_next.size and to_next[last] { last += 1 }
  if first == last { letter(first) } else { "{letter(first)}–{letter(last)}" }
}

fn letter(stop: Int) -> Text { "{Char(u8('A') + u8(stop))}" }

test "after any joins, the table and the download are the stops' journeys added up by hand" {
  set_time_limit(120s)
  var rng = random.new(each(1, 2)), to_next = List.filled(5, false)
  tab = open_sheet(["9/- 4/3=8 x 2/1 3/7 -/4", "x 7/0 4/2 2/1 -/5 x", "5/0 5/1 5/2 5/3 5/4 0/15"])
  (by_stops, others) = (rows_of(journeys_download(tab)), other_results(tab))
  for _ in 0..14 {
    stop = rng.below(5)
    (name, next) = (letter(stop), letter(stop + 1))
    tab.click(if to_next[stop] { "Separate {name} from {next}" } else { "Join {name} to {next}" })
    to_next[stop] = not to_next[stop] and to_next.count(is_joined => not is_joined) > 1

    var sums = Map<(Text, Text), Int>()
    for row in by_stops {
      [from, to, riders] = row.split(',').list() else panic("a row has three cells")
      count = riders.to_int() else panic("riders are a number")
      sums.get_or_insert((place_of(from, to_next), place_of(to, to_next)), 0) += count
    }

    rows = sums.map((ends, riders) => (copy ends.0, copy ends.1, riders)).sorted()
    expect journeys(tab) == rows.map(row => "{row.0} → {row.1} {row.2}").join(", ")
    expect rows_of(journeys_download(tab)) == rows.map(row => "{row.0},{row.1},{row.2}")
    expect other_results(tab) == others
  }
}
