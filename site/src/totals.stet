// A spreadsheet's totals are laid out like one more stop or trip, and would double the riders.
import ./measure { Measure }
import ./sheet_file { corrected, left_out, name_before, not_served }

const labels: List<Str> = Measure.all.map(measure => measure.label) + ["load", not_served, left_out]

pub fn is_total(name: Str) -> Bool { name.lower_ascii() is "total" | "totals" }

// A trip may really be called Total if it's all that there is, or if it has corrected columns.
pub fn columns_of_totals(header: [Text]) -> List<Size> {
  // No other column is skipped, and some trip is always left.
  claim every place in result { 0 < place < header.size and is_headed_total(header[place]) }
  claim result.is_empty()
    or (any place in 1..header.size { is_headed_trip(header[place]) and not result.has(place) })

  // In a file with another trip and no corrections, none of them is taken for a trip.
  spec has_another_trip = any place in 1..header.size {
    is_headed_trip(header[place]) and not is_headed_total(header[place])
  }

  claim if has_another_trip and has_no_corrections(header) {
    every place in 1..header.size { result.has(place) == is_headed_total(header[place]) }
  }

  downloaded = columns_of_corrected_trips(header)
  var totals = List<Size>(), has_a_trip = false
  for place, heading in header {
    invariant every found in totals { 0 < found < place and is_headed_total(header[found]) }
    invariant has_a_trip
      == (any earlier in 1..place { is_headed_trip(header[earlier]) and not totals.has(earlier) })
    invariant every earlier in 1..place {
      if is_headed_total(header[earlier]) and not downloaded.has(earlier) { totals.has(earlier) }
    }

    if place == 0 { continue }
    (name, _) = split_heading(heading) else continue
    if is_total(name) and not downloaded.has(place) {
      totals.push(place)
    } else {
      has_a_trip = true
    }
  }

  if has_a_trip { totals } else { [] }
}

spec fn is_headed_trip(heading: Text) -> Bool { split_heading(heading) is not none }

pub spec fn is_headed_total(heading: Text) -> Bool {
  split_heading(heading) is some((name, _))
    and (name.lower_ascii() == "total" or name.lower_ascii() == "totals")
}

spec fn has_no_corrections(header: [Text]) -> Bool {
  every heading in header { not heading.ends_with(corrected) }
}

// A trip's name in lower case, and the label that follows it.
fn split_heading(heading: Str) -> (Text, Text)? {
  for label in labels {
    if name_before(heading, label) is some(name) { return (name.lower_ascii(), "{label}") }
  }

  none
}

data Group { name: Text, places: Map<Text, Size> = Map(), is_corrected: Bool = false }

// A heading belongs to the latest trip of its name, unless that has had such a column already.
fn columns_of_corrected_trips(header: [Text]) -> List<Size> {
  claim if has_no_corrections(header) { result.is_empty() }

  var trips = List<Group>()
  for place, heading in header {
    invariant if has_no_corrections(header) {
      every trip in trips { not trip.is_corrected }
    }

    if place == 0 { continue }
    is_corrected = heading.ends_with(corrected)
    (name, label) =
      split_heading((heading.strip_suffix(corrected) else heading).trim()) else continue
    var at = trips.find_last_where(trip => trip.name == name) else trips.size
    if at == trips.size or (not is_corrected and trips[at].places.has(label)) {
      at = trips.size
      trips.push(Group { name })
    }

    if is_corrected { trips[at].is_corrected = true } else { trips[at].places[label] = place }
  }

  trips.filter(trip => trip.is_corrected).flat_map(trip => trip.places.values())
}

// The columns are emptied and not removed, so that a message can still give another's number. A row
// that had nothing else in it goes.
pub fn with_emptied(cells: [List<Text>], columns: [Size]) -> List<List<Text>> {
  cells.map(row => emptied(row, columns)).filter(row => row.any(cell => not cell.is_empty()))
}

fn emptied(row: [Text], columns: [Size]) -> List<Text> {
  claim result.size == row.size
  claim every place, cell in result {
    if columns.has(place) { cell == "" } else { cell == row[place] }
  }

  List.filled_by(row.size, place => if columns.has(place) { "" } else { row[place] })
}
