// Opens a CSV file as a sheet.
import csv
import ../measure { Measure }
import ../sheet { Capacity, Sheet, max_stops, max_trips }
import ../trip { Entry, Trip, flaw_in, max_count, read_count }
import ./headings { corrected_mark, read_heading, room_heading, trip_heading }
import ./totals { columns_of_totals, is_headed_total, is_total, with_emptied }

pub data Unreadable { reason: Text }

// A file's sheet, and whether the file had a row or columns of totals, which are no part of it.
pub data Reading { sheet: Sheet, skipped_row: Bool, skipped_columns: Bool = false }

pub fn read_counts(name: Str, text: Str) -> Reading {
  // Names and totals can have enough marks in them to mislead a guess, so the usual separators are
  // tried first. If none makes a sheet, the guess gives the likeliest reason.
  usual: List<csv.Separator> = [',', ';', '\t', '|']
  for separator in usual {
    reading = read_cells(name, table_of(text, separator)) catch _ { continue }
    return reading
  }

  read_cells(name, table_of(text, csv.guess_separator(text)))
}

fn read_cells(name: Str, cells: [List<Text>]) -> Reading {
  proved require every row in cells { row.any(cell => not cell.is_empty()) }

  // Skipping the totals loses nothing else. `read_table` says which stop each row is.
  claim if succeeds {
    every line in 1..cells.size {
      every place, cell in cells[line] {
        if place > 0 and not cell.is_empty() and not is_total(cells[line][0]) {
          place < cells[0].size
            and (is_headed_total(cells[0][place])
              or is_for_no_trip(cells[0][place])
              or (any stop, stop_name in result.sheet.stops {
                stop_name == cells[line][0]
                  and (any trip in result.sheet.trips {
                    is_kept_in(trip, cells[0][place], stop, cell)
                  })
              }))
        }
      }
    }
  }

  totals = if cells.first() is some(header) { columns_of_totals(header) } else { List<Size>() }
  reading = read_table(name, with_emptied(cells, totals))
  Reading { ..reading, skipped_columns: not totals.is_empty() }
}

fn read_table(name: Str, cells: [List<Text>]) -> Reading {
  // Every row under the headings is a stop, except for a last one of totals.
  claim if succeeds {
    last_name = cells[cells.size - 1][0].lower_ascii()
    end = if last_name == "total" or last_name == "totals" { cells.size - 1 } else { cells.size }
    result.sheet.stops == cells[1..end].map(row => row[0])
      and result.skipped_row == (end < cells.size)
  }

  // No count in a stop's row is dropped or changed.
  claim if succeeds {
    every stop in 0..result.sheet.stops.size {
      every place, cell in cells[stop + 1] {
        if place > 0 and not cell.is_empty() {
          place < cells[0].size
            and (is_for_no_trip(cells[0][place])
              or (any trip in result.sheet.trips { is_kept_in(trip, cells[0][place], stop, cell) }))
        }
      }
    }
  }

  header = cells.first() else fail Unreadable { reason: "It's empty." }
  has_totals = cells[1..].last() is some(last) and is_total(last[0])
  rows = if has_totals { cells[1..cells.size - 1] } else { cells[1..] }
  if rows.size < 2 or rows.size > max_stops {
    fail Unreadable { reason: "It needs a row for each of 2 to {max_stops} stops." }
  }

  for row in rows { refuse_stray_cells(header, row) }
  trips = trip_columns(header).map(columns => read_trip(columns, header, rows))
  var sheet = Sheet(name, rows.map(row => row[0]), trips) catch _ {
    fail Unreadable { reason: "It needs columns for 1 to {max_trips} trips." }
  }

  if value_under(header.find_where(heading => read_heading(heading) is :room), rows) is some(cell) {
    sheet.capacity = Capacity.of(cell.to_int() else 0) else fail Unreadable {
      reason: "“{cell}”, under “{room_heading}”, isn't a whole number from 1 to 999.",
    }
  }

  Reading { sheet, skipped_row: has_totals }
}

spec fn is_for_no_trip(heading: Text) -> Bool {
  heading.ends_with(corrected_mark) or heading.equals_no_case_ascii(room_heading)
}

// Whether the cell is one of this trip's counts or a "yes" at a stop that it doesn't serve, unless
// it's the one that says if it's left out.
spec fn is_kept_in(trip: Trip, heading: Text, stop: Int, cell: Text) -> Bool {
  :of_trip(name, content) = read_heading(heading) else return false
  match content {
    :count(measure) => trip.name == name
      and read_count(cell) is some(count)
      and measure.in_entry(trip.entries[stop]) == count
    :not_served =>
      trip.name.equals_no_case_ascii(name) and is_yes(cell) and not trip.entries[stop].is_served
    :left_out => trip.name.equals_no_case_ascii(name)
    :load => false
  }
}

// A column with no heading is skipped, so a stop's row mustn't have anything in one.
fn refuse_stray_cells(header: [Text], row: [Text]) {
  claim succeeds == (every place, cell in row {
    place == 0 or cell.is_empty() or (place < header.size and not header[place].is_empty())
  })

  for place, cell in row {
    if place == 0 or cell.is_empty() { continue }
    stray = "“{cell}” in column {place + 1}"
    heading = header.get(place) else fail Unreadable {
      reason: "The row for {row[0]} has more cells than there are headings, with {stray}.",
    }

    if heading.is_empty() {
      fail Unreadable { reason: "The row for {row[0]} has {stray}, which has no heading." }
    }
  }
}

fn is_yes(cell: Text) -> Bool { cell.equals_no_case_ascii("yes") }

// The first thing that's written in a column, if the file has it.
fn value_under(column: Size?, rows: [List<Text>]) -> Text? {
  place = try column
  (try rows.first_where(row => place < row.size and not row[place].is_empty()))[place]
}

// The file's cells, without the rows that have nothing in them.
fn table_of(text: Str, separator: csv.Separator) -> List<List<Text>> {
  rows = csv.rows(csv.repair(text, separator), separator) catch problem {
    fail Unreadable { reason: "It isn't a CSV file ({problem})." }
  }

  rows
    .map(row => row.map(cell => on_one_line(csv.unescape_formula(cell))))
    .filter(row => row.any(cell => not cell.is_empty()))
}

// A name may be wrapped in its spreadsheet cell, but the page's fields have one line.
fn on_one_line(cell: Str) -> Text {
  cell.replace("\r\n", " ").replace("\r", " ").replace("\n", " ").trim()
}

// Which of the file's columns has each of a trip's measures.
data TripColumns {
  name: Text,
  places: Map<Measure, Size> = Map(),
  not_served: Size? = none,
  left_out: Size? = none,
}

spec fn TripColumns.has(self, heading: Text, place: Int) -> Bool {
  :of_trip(name, content) = read_heading(heading) else return false
  match content {
    :count(measure) => @name == name and @places.get(measure) is some(found) and found == place
    :not_served =>
      @name.equals_no_case_ascii(name) and @not_served is some(column) and column == place
    :left_out => @name.equals_no_case_ascii(name)
    :load => false
  }
}

spec fn is_accounted_for(heading: Text, place: Int, trips: [TripColumns]) -> Bool {
  heading.is_empty()
    or is_for_no_trip(heading)
    or (any columns in trips { columns.has(heading, place) })
}

// A trip's columns are side by side, so two trips may have the same name.
fn trip_columns(header: [Text]) -> List<TripColumns> {
  claim if succeeds {
    every place in 1..header.size { is_accounted_for(header[place], place, result) }
  }

  var trips = List<TripColumns>()
  for place, heading in header {
    invariant every earlier in 1..place { is_accounted_for(header[earlier], earlier, trips) }

    if place == 0 { continue }
    match read_heading(heading) {
      :blank | :corrected(_) | :room => {}
      :of_trip(name, :count(measure)) => {
        is_same_trip =
          trips.last() is some(last) and last.name == name and not last.places.has(measure)
        if not is_same_trip { trips.push(TripColumns { name }) }
        trips[trips.size - 1].places[measure] = place
      }
      :of_trip(name, :not_served) => {
        is_same_trip = trips.last() is some(last)
          and last.name.equals_no_case_ascii(name)
          and last.not_served is none
        if not is_same_trip { trips.push(TripColumns { name }) }
        trips[trips.size - 1].not_served = place
      }
      :of_trip(name, :left_out)
        if trips.last() is some(last) and last.name.equals_no_case_ascii(name) =>
          trips[trips.size - 1].left_out = place
      else => fail Unreadable {
        reason: "The heading “{heading}” should be a trip's name and then “on”, “off” or “head count”.",
      }
    }
  }

  trips
}

fn read_trip(columns: TripColumns, header: [Text], rows: [List<Text>]) -> Trip {
  claim if succeeds {
    result.name == columns.name and result.entries.size == rows.size
  }

  claim if succeeds {
    every measure, place in columns.places {
      every stop, row in rows {
        if place < row.size and not row[place].is_empty() {
          read_count(row[place]) is some(count) and measure.in_entry(result.entries[stop]) == count
        }
      }
    }
  }

  // A trip serves just the stops that have no "yes", and anything else there is refused.
  claim if succeeds {
    every stop, row in rows {
      if columns.not_served is some(place) and place < row.size and not row[place].is_empty() {
        is_yes(row[place]) and not result.entries[stop].is_served
      } else {
        result.entries[stop].is_served
      }
    }
  }

  if columns.places.is_empty() {
    fail Unreadable {
      reason: "{columns.name} can have one “not served” column, which goes beside its counts.",
    }
  }

  if not columns.places.has(:boardings) or not columns.places.has(:exits) {
    fail Unreadable { reason: "{columns.name} needs an “on” and an “off” column, side by side." }
  }

  counts = read_entries(columns, header, rows)
  var entries = List<Entry>()
  for stop, row in rows {
    entries.push(Entry { ..counts[stop], is_served: read_is_served(columns, row) })
  }

  if flaw_in(entries) is some(flaw) {
    fail Unreadable {
      reason: match flaw {
        :too_few_stops => "{columns.name} serves fewer than two stops."
        :head_count_at_end(stop) =>
          "{columns.name} has a head count at its last stop, {rows[stop][0]}."
        :head_count_unserved(stop) =>
          "{columns.name} has a head count at {rows[stop][0]}, which it doesn't serve."
      },
    }
  }

  answer = value_under(columns.left_out, rows) else "no"
  if answer.lower_ascii() is not "yes" | "no" {
    fail Unreadable {
      reason: "“{answer}”, under “{trip_heading(columns.name, :left_out)}”, isn't “yes” or “no”.",
    }
  }

  Trip { name: columns.name, entries, is_set_aside: answer.lower_ascii() == "yes" }
}

fn read_entries(columns: TripColumns, header: [Text], rows: [List<Text>]) -> List<Entry> {
  claim if succeeds { result.size == rows.size }
  claim if succeeds {
    every measure, place in columns.places {
      every stop, row in rows {
        if place < row.size and not row[place].is_empty() {
          read_count(row[place]) is some(count) and measure.in_entry(result[stop]) == count
        }
      }
    }
  }

  var entries = List.filled(rows.size, Entry {})
  for measure, place in columns.places {
    for stop, row in rows {
      cell = row.get(place) else continue
      if cell.is_empty() { continue }
      count = read_count(cell) else fail Unreadable {
        reason: "“{cell}”, under “{header[place]}” at {row[0]}, isn't a whole number from 0 to {max_count}.",
      }

      measure.write(edit entries[stop], count)
    }
  }

  entries
}

fn read_is_served(columns: TripColumns, row: [Text]) -> Bool {
  cell = row.get(columns.not_served else return true) else return true
  if cell.is_empty() { return true }
  if is_yes(cell) { return false }
  fail Unreadable {
    reason: "“{cell}”, under “{trip_heading(columns.name, :not_served)}” at {row[0]}, isn't “yes” or a blank.",
  }
}
