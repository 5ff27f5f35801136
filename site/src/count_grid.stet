// The grid of trips against stops, in which the counts are typed.
import ./count_cell { CountCell }
import ./measure { Measure }
import ./problems { counted_load, problem_at }
import ./repair { Repair }
import ./selection
import ./sheet { Address }
import ./trip { leaving }
import ./wording
import ./workbook

pub view CountGrid() {
  <div class="grid-box">
    <table class="counts" aria-label="Counts">
      <thead>
        <tr>
          <th class="stop" scope="col" rowspan="2">"Stop"</th>
          for trip, repair in workbook.repairs key trip {
            <TripHeading trip={trip} name={workbook.sheet.trip_name(trip)} repair={repair}/>
          }
        </tr>
        <tr class="measures">
          for trip in 0..workbook.repairs.size {
            <th scope="col" class="boardings">"On"</th>
            <th scope="col">"Off"</th>
            <th scope="col" data-tip="An exact head count, as the tram leaves the stop">"Heads"</th>
            <th scope="col" data-tip="Riders aboard as the tram leaves the stop">"Load"</th>
          }
        </tr>
      </thead>
      <tbody>
        for stop in 0..workbook.sheet.stops.size {
          <tr>
            <th class="stop" scope="row"><span>{workbook.sheet.stop_name(stop)}</span></th>
            for trip, repair in workbook.repairs key trip {
              <CallCells trip={trip} stop={stop} repair={repair}/>
            }
          </tr>
        }
      </tbody>
      <tfoot>
        <tr>
          <th class="stop" scope="row">"Total"</th>
          for trip, repair in workbook.repairs key trip { <Totals repair={repair}/> }
        </tr>
      </tfoot>
    </table>
  </div>
}

view TripHeading(trip: Size, name: Str, repair: Repair) {
  is_marked = repair.trip.is_complete() and repair.is_doubtful()

  <th
    class="trip"
    scope="colgroup"
    colspan="4"
    class.current={selection.trip == trip}
    class.left-out={repair.trip.is_left_out}
  >
    <button
      class="plain"
      aria-label="Trip {name}"
      aria-describedby="trip-state-{trip}"
      aria-pressed={selection.trip == trip}
      on.click={selection.choose_trip(trip)}
    >
      <b>{name}</b>
      <span id="trip-state-{trip}" class="state" class.stacked={is_marked}>
        <span
          class="verdict badge"
          class.danger={repair.size() > 0}
          class.success={repair.size() == 0 and repair.trip.is_complete()}
        >
          {wording.verdict(repair)}
        </span>
        if is_marked { <span class="badge warning">"Doubtful"</span> }
      </span>
    </button>
  </th>
}

// One trip's four cells at one stop.
view CallCells(trip: Size, stop: Size, repair: Repair) {
  entry = repair.trip.entries.get(stop) else return
  call = repair.calls[stop]

  for measure in Measure.all {
    correction = match measure {
      :boardings => Int(call.boardings) - entry.call().boardings
      :exits => Int(call.exits) - entry.call().exits
      :head_count => 0
    }
    <CountCell
      address={Address { trip, stop, measure }}
      entry={entry}
      correction={correction}
      is_closed={measure == :head_count and not repair.trip.takes_head_count(stop)}
    />
  }
  if repair.trip.shows_load(stop) {
    problem = problem_at(repair.trip, stop)
    <td class="load" class.impossible={problem is not none} data-tip={problem.map(wording.explain)}>
      <Corrected counted={counted_load(repair.trip, stop)} corrected={leaving(repair.calls, stop)}/>
      if problem is some(found) { <span class="sr-only">" {wording.explain(found)}"</span> }
    </td>
  } else {
    <td class="load" class.unserved={not entry.is_served}></td>
  }
}

view Totals(repair: Repair) {
  counted = repair.trip.calls()

  <td class="boardings">
    <Corrected
      counted={counted.sum(call => Int(call.boardings))}
      corrected={repair.calls.sum(call => Int(call.boardings))}
    />
  </td>
  <td>
    <Corrected
      counted={counted.sum(call => Int(call.exits))}
      corrected={repair.calls.sum(call => Int(call.exits))}
    />
  </td>
  <td colspan="2"></td>
}

view Corrected(counted: Int, corrected: Int) {
  <span class="figures">
    <span class="counted">{wording.number(counted)}</span>
    if corrected != counted { <ins>"→{wording.number(corrected)}"</ins> }
  </span>
}
