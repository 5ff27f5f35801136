// Drives the page through random edits, beside a plain copy of what was typed. The brief's rules
// are then checked on the numbers that the page shows, with none of its own code.
import random
import test_tabs { BrowserTab, css }
import ./helpers { Few }
import ./page_helpers { open_sheet }

with test_tabs

// A row has On, Off and Heads for one trip, and then for the other.
data Row { stop: Text, cells: List<Few?> }

const trips = 2
const columns = 3 * trips

fn text_of(count: Few?) -> Text { count.map(it => "{it}") else "" }

fn field(rows: [Row], line: Int, column: Int) -> Text {
  "T{column / 3 + 1} {["on", "off", "head count"][column % 3]} at {rows[line].stop}"
}

fn is_open(rows: [Row], line: Int, column: Int) -> Bool {
  column < columns and line < rows.size - (if column % 3 == 2 { 1 } else { 0 })
}

fn any_count(edit rng: random.Rng) -> Few? { Few.of(rng.below(16) - 3) }

fn make_edit(tab: BrowserTab, edit rows: List<Row>, edit rng: random.Rng, step: Int) {
  (line, column) = (rng.below(rows.size), rng.below(columns))
  if step % 8 == 7 {
    remove_stop(tab, edit rows, if step == 7 { rows.size - 1 } else { line })
  } else if step % 8 == 4 {
    tab.reload()
  } else if is_open(rows, line, column) and step % 2 == 0 {
    rows[line].cells[column] = any_count(edit rng)
    tab.type(field(rows, line, column), text_of(rows[line].cells[column]))
  } else if is_open(rows, line, column) {
    (corner, beside, below) = (any_count(edit rng), Few(rng.below(13)), Few(rng.below(13)))
    tab.paste(field(rows, line, column), "{text_of(corner)}\t{beside}\n{below}\n")

    // A block that doesn't all fit changes nothing.
    if not is_open(rows, line, column + 1) or not is_open(rows, line + 1, column) { return }
    rows[line].cells[column] = corner
    rows[line].cells[column + 1] = beside
    rows[line + 1].cells[column] = below
  }
}

fn remove_stop(tab: BrowserTab, edit rows: List<Row>, line: Int) {
  tab.click("Edit stops")
  tab.click("Remove {rows[line].stop}")
  if tab.is_visible("Remove {rows[line].stop} and its counts?") { tab.click("Remove") }
  tab.click("Done")
  _ = rows.remove(line)
  for trip in 0..trips { rows[rows.size - 1].cells[3 * trip + 2] = none }
}

fn number_in(text: Str) -> Int {
  if text.is_blank() { return 0 }
  text.trim().replace("−", "-").to_int() else panic("“{text}” isn't a number")
}

// The counts, each with the correction that's drawn beside it.
fn corrected_on(tab: BrowserTab, rows: [Row]) -> List<List<Int>> {
  drawn = tab.texts(css(".counts tbody .count"))
  List.filled_by(rows.size, line => List.filled_by(columns, column => {
    Int(rows[line].cells[column] else 0) + number_in(drawn[line * columns + column])
  }))
}

fn check_trip(tab: BrowserTab, rows: [Row], corrected: [List<Int>], trip: Int) {
  var counted = 0, load = 0
  for line, row in rows {
    [ons, offs, heads] = row.cells[3 * trip..3 * trip + 3] else panic("a trip has three cells")
    known = if line == rows.size - 1 and offs is not none { 0 } else { heads }
    (boardings, exits) = (corrected[line][3 * trip], corrected[line][3 * trip + 1])
    expect boardings >= 0 and 0 <= exits <= load
    load += boardings - exits
    expect known is none or known == load

    is_too_many = (offs else 0) > counted
    counted += Int(ons else 0) - (offs else 0)
    cell = ".counts tbody tr:nth-child({line + 1}) > :nth-child({4 * trip + 5})"
    shown =
      tab.texts(css("{cell} .figures")).flat_map(text => text.words().list().map(word => "{word}"))
    if rows[line..].any(later => later.cells[3 * trip..3 * trip + 3].any(it => it is not none)) {
      expect shown.map(word => number_in(word.replace("→", "")))
        == (if counted == load { [load] } else { [counted, load] })
      expect (tab.count(css("{cell}.impossible")) == 1)
        == (is_too_many or (known is not none and known != counted))
    } else {
      expect shown.is_empty() and boardings == 0 and exits == 0
    }

    if heads is some(exact) { counted = exact }
  }
}

// The table's own cells have to add up to the complete trips' corrected counts.
fn check_journeys(tab: BrowserTab, rows: [Row], corrected: [List<Int>]) {
  complete = [0, 1].filter(trip => rows[rows.size - 1].cells[3 * trip + 1] is not none)
  var ons = List.filled(rows.size, 0)
  var offs = List.filled(rows.size, 0)
  var cells = tab.texts(css(".matrix .heat")).reversed()
  for from in 0..rows.size {
    for to in from + 1..rows.size {
      riders = number_in(cells.pop() else "")
      expect riders >= 0
      ons[from] += riders
      offs[to] += riders
    }
  }

  expect cells.is_empty()
  expect ons == corrected.map(row => complete.sum(trip => row[3 * trip]))
  expect offs == corrected.map(row => complete.sum(trip => row[3 * trip + 1]))
}

test "after any edits, the page shows what was typed and keeps the brief's rules" {
  set_time_limit(180s)

  // A session takes seconds in Chromium, so there are only a few.
  var rng = random.new(each(1, 2, 3, 4))
  tab = open_sheet(["9/- 4/3=8 -/5 2/1 -/7", "3/- 1/6 -/- -/- -/-"])
  var rows = [
    Row { stop: "A", cells: [9, none, none, 3, none, none] },
    Row { stop: "B", cells: [4, 3, 8, 1, 6, none] },
    Row { stop: "C", cells: [none, 5, none, none, none, none] },
    Row { stop: "D", cells: [2, 1, none, none, none, none] },
    Row { stop: "E", cells: [none, 7, none, none, none, none] },
  ].list()
  for step in 0..20 {
    make_edit(tab, edit rows, edit rng, step)
    for line, row in rows {
      for column, count in row.cells {
        expect tab.value(field(rows, line, column)) == text_of(count)
      }
    }

    corrected = corrected_on(tab, rows)
    for trip in 0..trips { check_trip(tab, rows, corrected, trip) }
    check_journeys(tab, rows, corrected)
  }
}
