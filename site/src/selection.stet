// The trip that the planner is working on.
import ./workbook

// A visit starts at the first trip that needs repair.
var chosen: Size = workbook.repairs.find_where(repair => repair.size() > 0) else 0

// The chosen trip may have been removed since.
pub live trip: Size = min(@chosen, workbook.sheet.trips.size - 1)

pub fn choose_trip(trip: Size) { @chosen = trip }
