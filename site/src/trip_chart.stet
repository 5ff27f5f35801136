// One trip's load along the line, as corrected and as counted.
import ./crowding
import ./line_figure { LineFigure, Scale }
import ./problems { counted_load, problem_at }
import ./repair { Repair }
import ./shortening { Route }
import ./trip { leaving }
import ./workbook

pub view TripChart(repair: Repair) {
  stops = repair.trip.stops_counted()
  counted = List.filled_by(stops, stop => F64(counted_load(repair.trip, stop)))
  corrected = List.filled_by(stops, stop => F64(leaving(repair.calls, stop)))
  scale = Scale.around(counted + corrected)

  <div class="stack">
    <LineFigure
      names={workbook.stop_names}
      route={Route { first: repair.trip.first_stop(), last: repair.trip.last_stop() }}
      largest={crowding.peak(repair.calls).load}
      role="img"
      aria-label="The trip's load after each stop, which the grid also gives"
    >
      <div class="bars trip-bars">
        for stop, entry in repair.trip.entries key stop {
          <div>
            if repair.trip.shows_load(stop) {
              <div
                class="bar"
                style.bottom="{scale.at(0.0)}%"
                style.height="{scale.span(corrected[stop])}%"
              ></div>
              <div
                class="as-counted"
                class.impossible={problem_at(repair.trip, stop) is not none}
                style.bottom="{scale.at(counted[stop])}%"
              ></div>
              <b
                class.exact={entry.head_count is not none}
                style.bottom="{scale.at(corrected[stop])}%"
              >
                {corrected[stop].to_fixed(0)}
              </b>
            }
          </div>
        }
      </div>
    </LineFigure>
    <ul class="legend">
      <li class="key-load">"Corrected load"</li>
      <li class="key-counted">"As counted"</li>
      <li class="key-counted key-impossible">"Impossible"</li>
      <li class="key-exact">"Head count"</li>
    </ul>
  </div>
}
