// The trips that the estimates are drawn from, and their journeys.
import ./crowding
import ./journeys { pool }
import ./workbook

// One trip to look at by itself, by its place in the sheet.
var chosen: Size? = none

pub live usable = workbook.sheet.usable_trips()
pub live only: Size? = if @chosen is some(trip) and @usable.has(trip) { trip } else { none }
pub live trips: List<Size> = @usable.filter(trip => @only is none or @only == trip)
pub live repairs = @trips.map(trip => workbook.repairs[trip])
pub live pooled = pool(@repairs, workbook.sheet.stops.size)
pub live rides = @pooled.list()
pub live peak = crowding.peak(@pooled.calls)

pub fn choose(trip: Size?) { @chosen = trip }

// When a trip comes or goes, the chosen place may be another trip's.
task forget_choice {
  restart on workbook.sheet.trips.size, workbook.sheets_opened

  @chosen = none
}
