// The places that the journeys are shown by. They're only a way of looking, so they aren't saved.
import ./estimates
import ./joins { Joins }
import ./place_journeys { PlaceJourneys }
import ./wording
import ./workbook

live stops = workbook.sheet.stops.size

var chosen = Joins(@stops)

// `chosen` can be for another length of line for a moment, until `start_over` has run.
pub live joins = if @chosen.stops() == @stops { @chosen } else { Joins(@stops) }
pub live journeys = PlaceJourneys(estimates.pooled, @joins)
pub live rides = @journeys.list()
pub live names = @journeys.places.map(place => wording.place(workbook.sheet, place))

// Returns false if that would leave fewer than two places.
pub fn join(stop: Size) -> Bool { @chosen.join(stop) }

pub fn separate(stop: Size) { @chosen.separate(stop) }

task start_over {
  restart on @stops, workbook.sheets_opened

  @chosen = Joins(@stops)
}
