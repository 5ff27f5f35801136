// A spreadsheet's totals are laid out like one more stop or trip, and would double the riders.
import ./headings { Content, corrected_mark, read_heading }

pub fn is_total(name: Str) -> Bool { name.lower_ascii() is "total" | "totals" }

// What's left of a file without its totals: its headings, and a row for each stop.
pub data Table {
  header: List<Text>,
  rows: List<List<Text>>,
  skipped_row: Bool,
  skipped_columns: Bool,
}

// The columns go first, since a row that had nothing else in it can't be the last.
pub fn skip_totals(cells: [List<Text>]) -> Table {
  require not cells.is_empty()

  // Of the rows that are then left, only a last one that's named so is skipped.
  spec left = with_emptied(cells[1..], columns_of_totals(cells[0]))
  claim result.skipped_row
    == (left.last() is some(last)
      and (last[0].lower_ascii() == "total" or last[0].lower_ascii() == "totals"))
  claim result.rows == left[..if result.skipped_row { left.size - 1 } else { left.size }]

  // Any other cell is still there, under its heading and in a row of the same name.
  claim result.header.size == cells[0].size
  claim every line in 1..cells.size {
    every column, cell in cells[line] {
      is_in_a_total =
        is_total(cells[line][0]) or (column < cells[0].size and is_headed_total(cells[0][column]))
      if not cell.is_empty() and not is_in_a_total {
        (column >= cells[0].size or result.header[column] == cells[0][column])
          and (any row in result.rows {
            column < row.size and row[0] == cells[line][0] and row[column] == cell
          })
      }
    }
  }

  columns = columns_of_totals(cells[0])
  var rows = with_emptied(cells[1..], columns)
  skipped_row = rows.last() is some(last) and is_total(last[0])
  if skipped_row { _ = rows.pop() }
  Table {
    header: emptied(cells[0], columns),
    rows,
    skipped_row,
    skipped_columns: not columns.is_empty(),
  }
}

// A trip may really be called Total if it's all that there is, or if it has corrected columns.
fn columns_of_totals(header: [Text]) -> List<Size> {
  // No other column is skipped, and some trip is always left.
  claim every column in result { 0 < column < header.size and is_headed_total(header[column]) }
  claim result.is_empty()
    or (any column in 1..header.size { is_headed_trip(header[column]) and not result.has(column) })

  // In a file with another trip and no corrections, none of them is taken for a trip.
  spec has_another_trip = any column in 1..header.size {
    is_headed_trip(header[column]) and not is_headed_total(header[column])
  }

  claim if has_another_trip and has_no_corrections(header) {
    every column in 1..header.size { result.has(column) == is_headed_total(header[column]) }
  }

  downloaded = columns_with_corrections(header)
  var totals = List<Size>(), has_a_trip = false
  for column, heading in header {
    invariant every found in totals { 0 < found < column and is_headed_total(header[found]) }
    invariant has_a_trip
      == (any earlier in 1..column { is_headed_trip(header[earlier]) and not totals.has(earlier) })
    invariant every earlier in 1..column {
      if is_headed_total(header[earlier]) and not downloaded.has(earlier) { totals.has(earlier) }
    }

    if column == 0 { continue }
    :of_trip(name, _) = read_heading(heading) else continue
    if is_total(name) and not downloaded.has(column) {
      totals.push(column)
    } else {
      has_a_trip = true
    }
  }

  if has_a_trip { totals } else { [] }
}

spec fn is_headed_trip(heading: Text) -> Bool { read_heading(heading) is :of_trip(_, _) }

pub spec fn is_headed_total(heading: Text) -> Bool {
  read_heading(heading) is :of_trip(name, _)
    and (name.lower_ascii() == "total" or name.lower_ascii() == "totals")
}

spec fn has_no_corrections(header: [Text]) -> Bool {
  every heading in header { not heading.ends_with(corrected_mark) }
}

// The columns of one trip that's called Total, or of one set of totals.
data Total { name: Text, columns: Map<Content, Size> = Map(), has_corrections: Bool = false }

// The columns of each Total that has corrected columns too, as a trip in a download does.
//
// This can't use `group_by_trip`, which needs a trip's columns to be side by side and refuses a
// load. Totals may be anywhere, even among a trip's columns, in any capitals and with any content.
// So here a heading belongs to the latest Total of its name, unless that has had such a column.
fn columns_with_corrections(header: [Text]) -> List<Size> {
  claim if has_no_corrections(header) { result.is_empty() }

  var totals = List<Total>()
  for column, heading in header {
    invariant if has_no_corrections(header) {
      every total in totals { not total.has_corrections }
    }

    if column == 0 { continue }
    match read_heading(heading) {
      :corrected(some(name)) if is_total(name) => {
        at = latest_named(edit totals, name)
        totals[at].has_corrections = true
      }
      :of_trip(name, content) if is_total(name) => {
        var at = latest_named(edit totals, name)
        if totals[at].columns.has(content) {
          at = totals.size
          totals.push(Total { name })
        }

        totals[at].columns[content] = column
      }
      else => {}
    }
  }

  totals.filter(total => total.has_corrections).flat_map(total => total.columns.values())
}

// The position of the latest Total of this name, which is added if there's none.
fn latest_named(edit totals: List<Total>, name: Str) -> Size {
  if totals.find_last_where(total => total.name.equals_no_case_ascii(name)) is some(at) {
    return at
  }

  totals.push(Total { name })
  totals.size - 1
}

// The columns are emptied and not removed, so that a message can still give another's number. A row
// that had nothing else in it goes.
fn with_emptied(cells: [List<Text>], columns: [Size]) -> List<List<Text>> {
  cells.map(row => emptied(row, columns)).filter(row => row.any(cell => not cell.is_empty()))
}

fn emptied(row: [Text], columns: [Size]) -> List<Text> {
  claim result.size == row.size
  claim every column, cell in result {
    if columns.has(column) { cell == "" } else { cell == row[column] }
  }

  List.filled_by(row.size, column => if columns.has(column) { "" } else { row[column] })
}
