// Drives the page through random edits, beside a plain copy of what was typed. The brief's rules
// are then checked on the numbers that the page shows, with none of its own code.
import random
import test_tabs { BrowserTab, css }
import ./helpers { Few }
import ./page_helpers { finding, finding_detail, journeys_table, number_in, open_sheet }

with test_tabs

// A row has On, Off and Heads for one trip, and then for the other.
data Row { stop: Text, cells: List<Few?>, is_served: [Bool; 2] = [true, true] }

const trips = 2
const columns = 3 * trips

fn text_of(count: Few?) -> Text { count.map(it => "{it}") else "" }

fn field(rows: [Row], line: Int, column: Int) -> Text {
  "T{column / 3 + 1} {["on", "off", "head count"][column % 3]} at {rows[line].stop}"
}

fn line_of(rows: [Row], stop: Str) -> Int {
  rows.find_where(row => row.stop == stop) else panic("there's no stop {stop}")
}

fn served(rows: [Row], trip: Int) -> List<Int> {
  List.filled_by(rows.size, line => Int(line)).filter(line => rows[line].is_served[trip])
}

fn ends(rows: [Row], trip: Int) -> (Int, Int) {
  lines = served(rows, trip)
  (lines[0], lines[lines.size - 1])
}

fn is_open(rows: [Row], line: Int, column: Int) -> Bool {
  if column >= columns or line >= rows.size { return false }
  column % 3 != 2 or (rows[line].is_served[column / 3] and line != ends(rows, column / 3).1)
}

fn any_count(edit rng: random.Rng) -> Few? { Few.of(rng.below(16) - 3) }

fn make_edit(tab: BrowserTab, edit rows: List<Row>, edit rng: random.Rng, step: Int) {
  (line, column) = (rng.below(rows.size), rng.below(columns))
  if step % 8 == 7 {
    remove_stop(tab, edit rows, if step == 7 { rows.size - 1 } else { line })
  } else if step % 8 == 4 {
    tab.reload()
  } else if is_open(rows, line, column) and step % 2 == 0 {
    rows[line].cells[column] = any_count(edit rng)
    tab.type(field(rows, line, column), text_of(rows[line].cells[column]))
  } else if is_open(rows, line, column) {
    (corner, beside, below) = (any_count(edit rng), Few(rng.below(13)), Few(rng.below(13)))
    tab.paste(field(rows, line, column), "{text_of(corner)}\t{beside}\n{below}\n")

    // A block that doesn't all fit changes nothing.
    if not is_open(rows, line, column + 1) or not is_open(rows, line + 1, column) { return }
    rows[line].cells[column] = corner
    rows[line].cells[column + 1] = beside
    rows[line + 1].cells[column] = below
  }
}

// Moves one end of a trip to any stop, or skips a stop between them or serves it again.
fn choose_stops(tab: BrowserTab, edit rows: List<Row>, edit rng: random.Rng) {
  (trip, line, way) = (rng.below(trips), rng.below(rows.size), rng.below(3))
  (first, last) = ends(rows, trip)
  tab.click("Trip T{trip + 1}")
  var chosen = rows
  if way > 0 and first < line < last {
    chosen[line].is_served[trip] = not rows[line].is_served[trip]
    if rows[line].is_served[trip] {
      tab.click("Skips")
      tab.click(css(".service [role=option]", text: rows[line].stop))
      tab.focus("Starts at")
    } else {
      chip = rows[first..line].count(row => not row.is_served[trip]) + 1
      tab.click(css(".service :nth-child({chip} of .chip) .chip-remove"))
    }
  } else {
    is_start = rng.below(2) == 0
    tab.type(if is_start { "Starts at" } else { "Ends at" }, rows[line].stop)
    (from, to) = if is_start { (line, last) } else { (first, line) }
    for at, row in rows {
      is_skipped = first < at < last and at != line and not row.is_served[trip]
      chosen[at].is_served[trip] = from <= at <= to and not is_skipped
    }
  }

  // A choice that's refused changes nothing.
  if served(chosen, trip).size < 2 { return }
  for at, row in chosen {
    if row.cells[3 * trip + 2] is not none and not is_open(chosen, at, 3 * trip + 2) { return }
  }

  rows = chosen
}

fn remove_stop(tab: BrowserTab, edit rows: List<Row>, line: Int) {
  tab.click("Edit stops")
  tab.click("Remove {rows[line].stop}")
  if tab.is_visible("Remove {rows[line].stop} and its counts?") { tab.click("Remove") }
  tab.click("Done")
  if [0, 1].any(trip => served(rows, trip).filter(other => other != line).size < 2) { return }
  _ = rows.remove(line)
  for trip in 0..trips {
    last = ends(rows, trip).1
    rows[last].cells[3 * trip + 2] = none
  }
}

// The counts, each with the correction that's drawn beside it.
fn corrected_on(tab: BrowserTab, rows: [Row]) -> List<List<Int>> {
  drawn = tab.texts(css(".counts tbody .count"))
  List.filled_by(rows.size, line => List.filled_by(columns, column => {
    Int(rows[line].cells[column] else 0) + number_in(drawn[line * columns + column])
  }))
}

fn check_trip(tab: BrowserTab, rows: [Row], corrected: [List<Int>], trip: Int) {
  (first, last) = ends(rows, trip)
  var counted = 0, load = 0
  for line, row in rows {
    [ons, offs, heads] = row.cells[3 * trip..3 * trip + 3] else panic("a trip has three cells")
    known = if line == last and offs is not none { 0 } else { heads }
    (boardings, exits) = (corrected[line][3 * trip], corrected[line][3 * trip + 1])
    expect boardings >= 0 and 0 <= exits <= load
    load += boardings - exits
    expect known is none or known == load

    is_served = row.is_served[trip]
    expect is_served or (boardings == 0 and exits == 0)
    for at, count in [ons, offs, heads] {
      typed = ".counts tbody tr:nth-child({line + 1}) > :nth-child({4 * trip + 2 + at})"
      expect (tab.count(css("{typed}.unserved")) == 0) == is_served
      expect (tab.count(css("{typed}.impossible")) == 1) == (not is_served and (count else 0) > 0)
    }

    is_too_many = (if is_served { offs else 0 } else { 0 }) > counted
    if is_served { counted += Int(ons else 0) - (offs else 0) }
    cell = ".counts tbody tr:nth-child({line + 1}) > :nth-child({4 * trip + 5})"
    shown =
      tab.texts(css("{cell} .figures")).flat_map(text => text.words().list().map(word => "{word}"))
    if line < first or line > last {
      expect shown.is_empty() and tab.count(css("{cell}.impossible")) == 0
    } else if rows[line..].any(
      later => later.cells[3 * trip..3 * trip + 3].any(it => it is not none)
    ) {
      expect shown.map(word => number_in(word.replace("→", "")))
        == (if counted == load { [load] } else { [counted, load] })
      expect (tab.count(css("{cell}.impossible")) == 1)
        == (is_too_many or (known is not none and known != counted))
    } else {
      expect shown.is_empty() and boardings == 0 and exits == 0
    }

    if heads is some(exact) { counted = exact }
  }
}

fn complete_trips(rows: [Row]) -> List<Int> {
  [0, 1].filter(trip => rows[ends(rows, trip).1].cells[3 * trip + 1] is not none)
}

fn check_crowding(tab: BrowserTab, rows: [Row], corrected: [List<Int>]) {
  complete = complete_trips(rows)
  riders = List.filled_by(rows.size - 1, line => {
    corrected[..line + 1].sum(row => complete.sum(trip => row[3 * trip] - row[3 * trip + 1]))
  })

  if riders.sum() == 0 { return }
  trams = List.filled_by(riders.size, line => {
    complete.count(trip => ends(rows, trip).0 <= line < ends(rows, trip).1)
  })

  expect tab.texts(css(".total-bars b")) == riders.map(count => "{count}")
  expect tab.texts(css(".tram-counts td")) == trams.map(count => "{count}")

  // With at most two trams, halves are exact.
  halves = List.filled_by(riders.size, line => 2 * riders[line] / max(trams[line], 1))
  worst = halves.find(halves.max() else 0) else panic("the most is one of them")
  expect finding(tab, "Most crowded stretch") == "{rows[worst].stop} → {rows[worst + 1].stop}"
  expect finding_detail(tab, "Most crowded stretch")
    .starts_with("{halves[worst] / 2}.{halves[worst] % 2 * 5} a tram")
}

// The table's own cells have to add up to the complete trips' corrected counts.
fn check_journeys(tab: BrowserTab, rows: [Row], corrected: [List<Int>]) {
  complete = complete_trips(rows)
  var ons = List.filled(rows.size, 0)
  var offs = List.filled(rows.size, 0)
  for pair in journeys_table(tab) {
    (from, to) = (line_of(rows, pair.from), line_of(rows, pair.to))
    riders = number_in(pair.riders)
    expect from < to and riders >= 0
    ons[from] += riders
    offs[to] += riders
  }

  expect ons == corrected.map(row => complete.sum(trip => row[3 * trip]))
  expect offs == corrected.map(row => complete.sum(trip => row[3 * trip + 1]))
}

fn check_page(tab: BrowserTab, rows: [Row]) {
  for line, row in rows {
    for column, count in row.cells {
      expect tab.value(field(rows, line, column)) == text_of(count)
    }
  }

  corrected = corrected_on(tab, rows)
  for trip in 0..trips { check_trip(tab, rows, corrected, trip) }
  check_journeys(tab, rows, corrected)
  check_crowding(tab, rows, corrected)
}

test "after any edits, the page shows what was typed and keeps the brief's rules" {
  set_time_limit(180s)

  // A session takes seconds in Chromium, so there are only a few.
  var rng = random.new(each(1, 2, 3, 4))
  tab = open_sheet(["9/- 4/3=8 -/5 2/1 -/7", "3/- 1/6 -/- -/- -/-"])
  var rows = [
    Row { stop: "A", cells: [9, none, none, 3, none, none] },
    Row { stop: "B", cells: [4, 3, 8, 1, 6, none] },
    Row { stop: "C", cells: [none, 5, none, none, none, none] },
    Row { stop: "D", cells: [2, 1, none, none, none, none] },
    Row { stop: "E", cells: [none, 7, none, none, none, none] },
  ].list()
  for step in 0..20 {
    make_edit(tab, edit rows, edit rng, step)
    check_page(tab, rows)
  }
}

test "the same holds while the trips' stops are chosen between the edits" {
  set_time_limit(180s)
  var rng = random.new(each(1, 2, 3))
  tab = open_sheet(["9/- 4/3=8 x 2/1 0/7 -/4", "x 7/0 1/2 -/1 -/5 x"])
  var rows = [
    Row { stop: "A", cells: [9, none, none, none, none, none], is_served: [true, false] },
    Row { stop: "B", cells: [4, 3, 8, 7, 0, none] },
    Row { stop: "C", cells: [none, none, none, 1, 2, none], is_served: [false, true] },
    Row { stop: "D", cells: [2, 1, none, none, 1, none] },
    Row { stop: "E", cells: [0, 7, none, none, 5, none] },
    Row { stop: "F", cells: [none, 4, none, none, none, none], is_served: [true, false] },
  ].list()
  for step in 0..16 {
    choose_stops(tab, edit rows, edit rng)
    make_edit(tab, edit rows, edit rng, step)
    check_page(tab, rows)
  }
}
