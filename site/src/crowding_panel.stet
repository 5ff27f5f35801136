// The riders on each stretch, for the trips together and for each one.
import ./crowding { Peak, loads }
import ./estimates
import ./line_figure { LineFigure, Scale }
import ./sheet { Capacity }
import ./wording
import ./workbook

pub view CrowdingPanel() {
  var shows_shares = false

  <section id="crowding" class="panel">
    <header>
      <h3>"Crowding"</h3>
      <CapacityField/>
      <label class="shares">
        <input type="checkbox" checked={edit @shows_shares}/>"Show loads as a share of the room"
      </label>
    </header>
    <Summary/>
    // A share such as 105% is about as wide as 1,000.
    <LineFigure largest={max(estimates.peak.load, if @shows_shares { 1000 } else { 0 })}>
      <TotalLoads/>
      <TripLoads shows_shares={@shows_shares}/>
    </LineFigure>
    <ul class="legend">
      <li class="key-load">"Riders on the stretch"</li>
      <li class="key-peak">"The most crowded"</li>
      <li class="key-impossible">"Over capacity"</li>
    </ul>
  </section>
}

view CapacityField() {
  fn set(capacity: Capacity) { workbook.change(sheet => sheet.capacity = capacity) }

  <label class="capacity end">
    "Room on a tram"
    <input inputmode="numeric" value={workbook.sheet.capacity} on.change={set(value)}/>
  </label>
}

view Summary() {
  fullest = crowding.fullest(estimates.repairs) else return

  <p class="lead crowding-lead">
    <b>{wording.stretch(workbook.sheet, estimates.peak.stretch)}</b>
    " is the most crowded stretch, with {wording.riders(estimates.peak.load)}"
    if estimates.trips.size == 1 {
      ", which is {fill(fullest.peak)} of the tram's room."
    } else {
      " over {estimates.trips.size} trips. The fullest tram is "
      <b>{workbook.sheet.trip_name(estimates.trips[fullest.trip])}</b>
      ", which leaves {workbook.sheet.stop_name(fullest.peak.stretch)} with {fullest.peak.load} aboard, or {fill(fullest.peak)} of its room."
    }
  </p>
}

fn fill(peak: Peak) -> Text { wording.percent(peak.load, workbook.sheet.capacity) }

view TotalLoads() {
  totals = loads(estimates.pooled.calls)
  scale = Scale.around(totals.map(load => F64(load)))

  <div class="bars total-bars">
    for stretch, load in totals key stretch {
      <div class.peak={stretch == estimates.peak.stretch}>
        <div class="bar" style.height="{scale.span(F64(load))}%"></div>
        <b style.bottom="{scale.at(F64(load))}%">{wording.number(load)}</b>
      </div>
    }
    <div></div>
  </div>
}

// No stretch leaves the last stop, so the trips' names go in its share of the width.
view TripLoads(shows_shares: Bool) {
  capacity = workbook.sheet.capacity

  <table class="trip-loads" aria-label="Each trip's load on each stretch">
    <tbody>
      for trip in estimates.trips {
        name = workbook.sheet.trip_name(trip)
        <tr>
          for stretch, load in loads(workbook.repairs[trip].calls) key stretch {
            <td data-tip="{name}, {wording.stretch(workbook.sheet, stretch)}: {wording.percent(load, capacity)} full">
              <div
                class="heat"
                class.over={load > capacity}
                style.--heat="{min(load * 100 / capacity, 100)}%"
              >
                if shows_shares { {wording.percent(load, capacity)} } else { {load} }
              </div>
            </td>
          }
          <th scope="row"><div>{name}</div></th>
        </tr>
      }
    </tbody>
  </table>
}
