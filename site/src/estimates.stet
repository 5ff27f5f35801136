// The trips that the estimates are drawn from, and their journeys.
import ./choice { Choice }
import ./crowding
import ./workbook

// One trip to look at by itself, by its position in the sheet.
var chosen: Size? = none

pub live usable = workbook.sheet.usable_trips()
pub live only: Size? = if @chosen is some(trip) and @usable.has(trip) { trip } else { none }
live choice = Choice(workbook.sheet, @only, workbook.repairs)
pub live trips = @choice.trips
pub live repairs = @choice.repairs
pub live doubts = @choice.doubts()
pub live pooled = @choice.journeys()
pub live rides = @pooled.list()
pub live traffic = crowding.traffic(@choice)
pub live most_crowded = crowding.most_crowded(@traffic)

pub fn choose(trip: Size?) { @chosen = trip }

// When a trip comes or goes, the chosen position may be another trip's.
task forget_choice {
  restart on workbook.sheet.trips.size, workbook.sheets_opened

  @chosen = none
}
