// Writes the two CSV files that the page offers. The one of counts can be opened again.
import csv
import ../measure { Measure }
import ../place_journeys { PlaceJourneys }
import ../repair { repair }
import ../sheet { Sheet, usual_capacity }
import ../trip { leaving }
import ../wording
import ./headings { Content, corrected_heading, room_heading, trip_heading }

// The columns for stops that aren't served, trips that are left out and the room are only there if
// they're needed.
pub fn write_counts(sheet: Sheet) -> Text {
  repairs = sheet.trips.map(repair)
  var file = csv.Writer.for_people(',')
  file.write_cell("Stop")
  for trip in 0..sheet.trips.size {
    name = sheet.trip_name(trip)
    for measure in Measure.all { file.write_cell(trip_heading(name, :count(measure))) }
    for content in [Content.count(:boardings), :count(:exits), :load] {
      file.write_cell(corrected_heading(name, content))
    }

    if not sheet.trips[trip].serves_every_stop() {
      file.write_cell(trip_heading(name, :not_served))
    }

    if sheet.trips[trip].is_left_out { file.write_cell(trip_heading(name, :left_out)) }
  }

  has_own_room = sheet.capacity != usual_capacity
  if has_own_room { file.write_cell(room_heading) }

  for stop in 0..sheet.stops.size {
    file.end_row()
    file.write_cell(sheet.stop_name(stop))
    for repaired in repairs {
      for measure in Measure.all {
        file.write_cell(
          measure.in_entry(repaired.trip.entries[stop]).map(count => "{count}") else ""
        )
      }

      call = repaired.calls[stop]
      for riders in [call.boardings, call.exits] {
        file.write_cell(if stop < repaired.trip.stops_counted() { "{riders}" } else { "" })
      }

      load = leaving(repaired.calls, stop)
      file.write_cell(if repaired.trip.shows_load(stop) { "{load}" } else { "" })
      if not repaired.trip.serves_every_stop() {
        file.write_cell(if repaired.trip.entries[stop].is_served { "" } else { "yes" })
      }

      if repaired.trip.is_left_out {
        file.write_cell(if stop == 0 { "yes" } else { "" })
      }
    }

    if has_own_room {
      file.write_cell(if stop == 0 { "{sheet.capacity}" } else { "" })
    }
  }

  file.take_text()
}

pub fn write_journeys(sheet: Sheet, journeys: PlaceJourneys) -> Text {
  names = journeys.places.map(place => wording.place(sheet, place))
  var file = csv.Writer.for_people(',')
  file.write_row(["From", "To", "Estimated riders"])
  for journey in journeys.list().sorted_by(journey => journey.from) {
    file.write_row([names[journey.from], names[journey.to], "{journey.riders}"])
  }

  file.take_text()
}
