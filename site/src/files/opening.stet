// Opens a CSV file as a sheet, in these steps:
//
// 1. Its text is split into cells (cells.stet).
// 2. Any columns and row of totals are skipped (totals.stet).
// 3. The other columns are grouped by trip, and each trip is read (trip_columns.stet).
// 4. The trips, the stops' names and the room make the sheet.
//
// The kinds of heading are in headings.stet.
import csv
import ../sheet { Capacity, Sheet, max_stops, max_trips }
import ../trip { Trip, read_count }
import ./cells { split_into_cells, value_under }
import ./headings { is_for_no_trip, read_heading, room_heading }
import ./totals { is_headed_total, is_total, skip_totals }
import ./trip_columns { group_by_trip, is_yes, read_trip }
import ./unreadable { Unreadable }

// A file's sheet, and whether the file had a row or columns of totals, which are no part of it.
pub data Reading { sheet: Sheet, skipped_row: Bool, skipped_columns: Bool = false }

pub fn read_counts(name: Str, text: Str) -> Reading {
  // Names and totals can have enough marks in them to mislead a guess, so the usual separators are
  // tried first. If none makes a sheet, the guess gives the likeliest reason.
  usual: List<csv.Separator> = [',', ';', '\t', '|']
  for separator in usual {
    reading = skip_totals_and_build(name, split_into_cells(text, separator)) catch _ { continue }
    return reading
  }

  skip_totals_and_build(name, split_into_cells(text, csv.guess_separator(text)))
}

fn skip_totals_and_build(name: Str, cells: [List<Text>]) -> Reading {
  proved require every row in cells { row.any(cell => not cell.is_empty()) }

  // Every row under the headings is a stop, except for those that are skipped as totals.
  claim if succeeds {
    table = skip_totals(cells)
    result.sheet.stops == table.rows.map(row => row[0]) and result.skipped_row == table.skipped_row
  }

  // Skipping the totals loses nothing else. `build_sheet` says which stop each row is.
  claim if succeeds {
    every line in 1..cells.size {
      every column, cell in cells[line] {
        if column > 0 and not cell.is_empty() and not is_total(cells[line][0]) {
          column < cells[0].size
            and (is_headed_total(cells[0][column])
              or is_for_no_trip(cells[0][column])
              or (any stop, stop_name in result.sheet.stops {
                stop_name == cells[line][0]
                  and (any trip in result.sheet.trips {
                    is_kept_in(trip, cells[0][column], stop, cell)
                  })
              }))
        }
      }
    }
  }

  if cells.is_empty() { fail Unreadable { reason: "It's empty." } }
  table = skip_totals(cells)
  sheet = build_sheet(name, table.header, table.rows)
  Reading { sheet, skipped_row: table.skipped_row, skipped_columns: table.skipped_columns }
}

// Each of `rows` is a stop.
fn build_sheet(name: Str, header: [Text], rows: [List<Text>]) -> Sheet {
  claim if succeeds { result.stops == rows.map(row => row[0]) }

  // No count in a stop's row is dropped or changed.
  claim if succeeds {
    every stop, row in rows {
      every column, cell in row {
        if column > 0 and not cell.is_empty() {
          column < header.size
            and (is_for_no_trip(header[column])
              or (any trip in result.trips { is_kept_in(trip, header[column], stop, cell) }))
        }
      }
    }
  }

  if rows.size < 2 or rows.size > max_stops {
    fail Unreadable { reason: "It needs a row for each of 2 to {max_stops} stops." }
  }

  for row in rows { refuse_stray_cells(header, row) }
  trips = group_by_trip(header).map(columns => read_trip(columns, header, rows))
  var sheet = Sheet(name, rows.map(row => row[0]), trips) catch _ {
    fail Unreadable { reason: "It needs columns for 1 to {max_trips} trips." }
  }

  if read_room(header, rows) is some(capacity) { sheet.capacity = capacity }
  sheet
}

// Whether the cell is one of this trip's counts or a "yes" at a stop that it doesn't serve, unless
// it's the one that says if it's left out.
spec fn is_kept_in(trip: Trip, heading: Text, stop: Int, cell: Text) -> Bool {
  :of_trip(name, content) = read_heading(heading) else return false
  match content {
    :count(measure) => trip.name == name
      and read_count(cell) is some(count)
      and measure.in_entry(trip.entries[stop]) == count
    :not_served =>
      trip.name.equals_no_case_ascii(name) and is_yes(cell) and not trip.entries[stop].is_served
    :left_out => trip.name.equals_no_case_ascii(name)
    :load => false
  }
}

// A column with no heading is skipped, so a stop's row mustn't have anything in one.
fn refuse_stray_cells(header: [Text], row: [Text]) {
  claim succeeds == (every column, cell in row {
    column == 0 or cell.is_empty() or (column < header.size and not header[column].is_empty())
  })

  for column, cell in row {
    if column == 0 or cell.is_empty() { continue }
    stray = "“{cell}” in column {column + 1}"
    heading = header.get(column) else fail Unreadable {
      reason: "The row for {row[0]} has more cells than there are headings, with {stray}.",
    }

    if heading.is_empty() {
      fail Unreadable { reason: "The row for {row[0]} has {stray}, which has no heading." }
    }
  }
}

fn read_room(header: [Text], rows: [List<Text>]) -> Capacity? {
  cell = try value_under(header.find_where(heading => read_heading(heading) is :room), rows)
  capacity = Capacity.of(cell.to_int() else 0) else fail Unreadable {
    reason: "“{cell}”, under “{room_heading}”, isn't a whole number from 1 to 999.",
  }

  capacity
}
