// A spreadsheet's totals are laid out like one more stop or trip, and would double the riders.
import ./headings { Content, corrected_mark, read_heading }

pub fn is_total(name: Str) -> Bool { name.lower_ascii() is "total" | "totals" }

// A trip may really be called Total if it's all that there is, or if it has corrected columns.
pub fn columns_of_totals(header: [Text]) -> List<Size> {
  // No other column is skipped, and some trip is always left.
  claim every place in result { 0 < place < header.size and is_headed_total(header[place]) }
  claim result.is_empty()
    or (any place in 1..header.size { is_headed_trip(header[place]) and not result.has(place) })

  // In a file with another trip and no corrections, none of them is taken for a trip.
  spec has_another_trip = any place in 1..header.size {
    is_headed_trip(header[place]) and not is_headed_total(header[place])
  }

  claim if has_another_trip and has_no_corrections(header) {
    every place in 1..header.size { result.has(place) == is_headed_total(header[place]) }
  }

  downloaded = columns_of_corrected_trips(header)
  var totals = List<Size>(), has_a_trip = false
  for place, heading in header {
    invariant every found in totals { 0 < found < place and is_headed_total(header[found]) }
    invariant has_a_trip
      == (any earlier in 1..place { is_headed_trip(header[earlier]) and not totals.has(earlier) })
    invariant every earlier in 1..place {
      if is_headed_total(header[earlier]) and not downloaded.has(earlier) { totals.has(earlier) }
    }

    if place == 0 { continue }
    :of_trip(name, _) = read_heading(heading) else continue
    if is_total(name) and not downloaded.has(place) {
      totals.push(place)
    } else {
      has_a_trip = true
    }
  }

  if has_a_trip { totals } else { [] }
}

spec fn is_headed_trip(heading: Text) -> Bool { read_heading(heading) is :of_trip(_, _) }

pub spec fn is_headed_total(heading: Text) -> Bool {
  read_heading(heading) is :of_trip(name, _)
    and (name.lower_ascii() == "total" or name.lower_ascii() == "totals")
}

spec fn has_no_corrections(header: [Text]) -> Bool {
  every heading in header { not heading.ends_with(corrected_mark) }
}

data Group { name: Text, places: Map<Content, Size> = Map(), is_corrected: Bool = false }

// A heading belongs to the latest trip of its name, unless that has had such a column already.
fn columns_of_corrected_trips(header: [Text]) -> List<Size> {
  claim if has_no_corrections(header) { result.is_empty() }

  var trips = List<Group>()
  for place, heading in header {
    invariant if has_no_corrections(header) {
      every trip in trips { not trip.is_corrected }
    }

    if place == 0 { continue }
    match read_heading(heading) {
      :corrected(some(name)) => {
        at = latest_of(edit trips, name)
        trips[at].is_corrected = true
      }
      :of_trip(name, content) => {
        var at = latest_of(edit trips, name)
        if trips[at].places.has(content) {
          at = trips.size
          trips.push(Group { name })
        }

        trips[at].places[content] = place
      }
      else => {}
    }
  }

  trips.filter(trip => trip.is_corrected).flat_map(trip => trip.places.values())
}

// The position of the latest trip of this name, which is added if there's none.
fn latest_of(edit trips: List<Group>, name: Str) -> Size {
  if trips.find_last_where(trip => trip.name.equals_no_case_ascii(name)) is some(at) { return at }
  trips.push(Group { name })
  trips.size - 1
}

// The columns are emptied and not removed, so that a message can still give another's number. A row
// that had nothing else in it goes.
pub fn with_emptied(cells: [List<Text>], columns: [Size]) -> List<List<Text>> {
  cells.map(row => emptied(row, columns)).filter(row => row.any(cell => not cell.is_empty()))
}

fn emptied(row: [Text], columns: [Size]) -> List<Text> {
  claim result.size == row.size
  claim every place, cell in result {
    if columns.has(place) { cell == "" } else { cell == row[place] }
  }

  List.filled_by(row.size, place => if columns.has(place) { "" } else { row[place] })
}
