// The trip that the planner is working on.
import ./workbook

var chosen = first_to_repair()

// The chosen trip may have been removed since.
pub live trip: Size = min(@chosen, workbook.sheet.trips.size - 1)

fn first_to_repair() -> Size {
  workbook.repairs.find_where(repair => repair.size() > 0) else 0
}

task start_over {
  restart on workbook.sheets_opened

  @chosen = first_to_repair()
}

pub fn choose_trip(trip: Size) { @chosen = trip }
