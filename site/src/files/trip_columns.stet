// Finds which of a file's columns belong to each trip, and reads a trip from them.
import ../measure { Measure }
import ../trip { Entry, Trip, flaw_in, max_count, read_count }
import ./cells { value_under }
import ./headings { is_for_no_trip, read_heading, trip_heading }
import ./unreadable { Unreadable }

// Which of the file's columns has each thing that's read of one trip.
pub data TripColumns {
  name: Text,
  counts: Map<Measure, Size> = Map(),
  not_served: Size? = none,
  left_out: Size? = none,
}

spec fn TripColumns.has(self, heading: Text, column: Int) -> Bool {
  :of_trip(name, content) = read_heading(heading) else return false
  match content {
    :count(measure) => @name == name and @counts.get(measure) is some(found) and found == column
    :not_served =>
      @name.equals_no_case_ascii(name) and @not_served is some(found) and found == column
    :left_out => @name.equals_no_case_ascii(name)
    :load => false
  }
}

spec fn is_accounted_for(heading: Text, column: Int, trips: [TripColumns]) -> Bool {
  heading.is_empty()
    or is_for_no_trip(heading)
    or (any columns in trips { columns.has(heading, column) })
}

// A trip's columns are side by side, so two trips may have the same name. For the same reason,
// capitals tell trips apart in the headings of counts, though not in the others. A "left out"
// column never starts a trip.
pub fn group_by_trip(header: [Text]) -> List<TripColumns> {
  claim if succeeds {
    every column in 1..header.size { is_accounted_for(header[column], column, result) }
  }

  var trips = List<TripColumns>()
  for column, heading in header {
    invariant every earlier in 1..column { is_accounted_for(header[earlier], earlier, trips) }

    if column == 0 { continue }
    match read_heading(heading) {
      :blank | :corrected(_) | :room => {}
      :of_trip(name, :count(measure)) => {
        is_same_trip =
          trips.last() is some(last) and last.name == name and not last.counts.has(measure)
        if not is_same_trip { trips.push(TripColumns { name }) }
        trips[trips.size - 1].counts[measure] = column
      }
      :of_trip(name, :not_served) => {
        is_same_trip = trips.last() is some(last)
          and last.name.equals_no_case_ascii(name)
          and last.not_served is none
        if not is_same_trip { trips.push(TripColumns { name }) }
        trips[trips.size - 1].not_served = column
      }
      :of_trip(name, :left_out)
        if trips.last() is some(last) and last.name.equals_no_case_ascii(name) =>
          trips[trips.size - 1].left_out = column
      else => fail Unreadable {
        reason: "The heading “{heading}” should be a trip's name and then “on”, “off” or “head count”.",
      }
    }
  }

  trips
}

pub fn read_trip(columns: TripColumns, header: [Text], rows: [List<Text>]) -> Trip {
  claim if succeeds {
    result.name == columns.name and result.entries.size == rows.size
  }

  claim if succeeds {
    every measure, column in columns.counts {
      every stop, row in rows {
        if column < row.size and not row[column].is_empty() {
          read_count(row[column]) is some(count) and measure.in_entry(result.entries[stop]) == count
        }
      }
    }
  }

  // A trip serves just the stops that have no "yes", and anything else there is refused.
  claim if succeeds {
    every stop, row in rows {
      if columns.not_served is some(column) and column < row.size and not row[column].is_empty() {
        is_yes(row[column]) and not result.entries[stop].is_served
      } else {
        result.entries[stop].is_served
      }
    }
  }

  if columns.counts.is_empty() {
    fail Unreadable {
      reason: "{columns.name} can have one “not served” column, which goes beside its counts.",
    }
  }

  if not columns.counts.has(:boardings) or not columns.counts.has(:exits) {
    fail Unreadable { reason: "{columns.name} needs an “on” and an “off” column, side by side." }
  }

  counted = read_entries(columns, header, rows)
  var entries = List<Entry>()
  for stop, row in rows {
    entries.push(Entry { ..counted[stop], is_served: read_is_served(columns, row) })
  }

  if flaw_in(entries) is some(flaw) {
    fail Unreadable {
      reason: match flaw {
        :too_few_stops => "{columns.name} serves fewer than two stops."
        :head_count_at_end(stop) =>
          "{columns.name} has a head count at its last stop, {rows[stop][0]}."
        :head_count_unserved(stop) =>
          "{columns.name} has a head count at {rows[stop][0]}, which it doesn't serve."
      },
    }
  }

  answer = value_under(columns.left_out, rows) else "no"
  if answer.lower_ascii() is not "yes" | "no" {
    fail Unreadable {
      reason: "“{answer}”, under “{trip_heading(columns.name, :left_out)}”, isn't “yes” or “no”.",
    }
  }

  Trip { name: columns.name, entries, is_left_out: answer.lower_ascii() == "yes" }
}

fn read_entries(columns: TripColumns, header: [Text], rows: [List<Text>]) -> List<Entry> {
  claim if succeeds { result.size == rows.size }
  claim if succeeds {
    every measure, column in columns.counts {
      every stop, row in rows {
        if column < row.size and not row[column].is_empty() {
          read_count(row[column]) is some(count) and measure.in_entry(result[stop]) == count
        }
      }
    }
  }

  var entries = List.filled(rows.size, Entry {})
  for measure, column in columns.counts {
    for stop, row in rows {
      cell = row.get(column) else continue
      if cell.is_empty() { continue }
      count = read_count(cell) else fail Unreadable {
        reason: "“{cell}”, under “{header[column]}” at {row[0]}, isn't a whole number from 0 to {max_count}.",
      }

      measure.write(edit entries[stop], count)
    }
  }

  entries
}

fn read_is_served(columns: TripColumns, row: [Text]) -> Bool {
  cell = row.get(columns.not_served else return true) else return true
  if cell.is_empty() { return true }
  if is_yes(cell) { return false }
  fail Unreadable {
    reason: "“{cell}”, under “{trip_heading(columns.name, :not_served)}” at {row[0]}, isn't “yes” or a blank.",
  }
}

pub fn is_yes(cell: Text) -> Bool { cell.equals_no_case_ascii("yes") }
