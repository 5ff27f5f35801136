// The table of what it costs to cut the line back to each stop.
import fields
import extra/data_table
import ./estimates
import ./shortening { Route, impact }
import ./shorter_route
import ./wording
import ./workbook

// The riders who are stranded by cutting just one end of the line back to a stop.
data Cut { stop: Size, name: Text, starting: Int, ending: Int }
pub Cut is fields.Fields

pub view CutsTable() {
  live cuts = List.filled_by(shorter_route.last_stop + 1, stop => Cut {
    stop,
    name: workbook.sheet.stop_name(stop),
    starting: impact(estimates.rides, Route { first: stop, last: shorter_route.last_stop })
      .stranded(),
    ending: impact(estimates.rides, Route { first: 0, last: stop }).stranded(),
  })

  live columns = [
    data_table.column("name", "Stranded if trams…", sortable: false),
    data_table.column("starting", "start here", sortable: false),
    data_table.column("ending", "end here", sortable: false),
  ]
  live table = data_table.table(@cuts, cut => "{cut.stop}", @columns, is_paged: false)

  <data_table.Table
    table={@table}
    label="Riders stranded by cutting one end"
    cards={false}
    class="cuts"
    style.max-height="27rem"
  >
    view cell(cut, field) {
      match field {
        "name" => "{cut.name}"
        "starting" => "{wording.number(cut.starting)}"
        else => "{wording.number(cut.ending)}"
      }
    }
  </data_table.Table>
}
