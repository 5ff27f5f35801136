// The riders on each stretch, for the trips together and for each one.
import browser
import ./crowding { Peak, loads }
import ./estimates
import ./line_figure { LineFigure, Scale }
import ./sheet { Capacity }
import ./undoing
import ./wording
import ./workbook

pub view CrowdingPanel() {
  var shows_shares = false

  live most_riders = estimates.traffic.map(stretch => stretch.riders).max() else 0

  <section id="crowding" class="panel">
    <header>
      <h3>"Crowding"</h3>
      <CapacityField/>
      <label class="shares">
        <input type="checkbox" checked={edit @shows_shares}/>"Show loads as a share of the room"
      </label>
    </header>
    <Summary/>
    // A share such as 105% is about as wide as 1,000.
    <LineFigure
      names={workbook.stop_names}
      largest={max(@most_riders, if @shows_shares { 1000 } else { 0 })}
    >
      <TotalLoads/>
      <TramCounts/>
      <TripLoads shows_shares={@shows_shares}/>
    </LineFigure>
    <ul class="legend">
      <li class="key-load">"Riders on the stretch"</li>
      <li class="key-peak">"The most riders a tram"</li>
      <li class="key-unserved">"Not run"</li>
      <li class="key-impossible">"Over capacity"</li>
    </ul>
    <p class="hint">
      "Under each bar is how many trams run over the stretch, and then each one's load."
    </p>
  </section>
}

view CapacityField() {
  fn set(capacity: Capacity) { workbook.change(sheet => sheet.capacity = capacity) }

  // The room is only set once its field is left, and Undo's keys don't leave it. So a good value is
  // set first, to be undone as any change is.
  fn take_back(field: HTMLInputElement) -> Bool {
    (text, room) = (field.value, "{workbook.sheet.capacity}")
    if text == room { return false }
    field.value = room
    number = text.trim().to_int() else return true
    capacity = Capacity.of(number) else return true
    set(capacity)
    false
  }

  <label class="capacity end">
    "Room on a tram"
    <input
      inputmode="numeric"
      value={workbook.sheet.capacity}
      on.change={set(value)}
      on.keydown={undoing.press_in_field(event, take_back)}
      on.beforeinput={undoing.before_edit_in_field(event, take_back)}
    />
  </label>
}

view Summary() {
  fullest = crowding.fullest(estimates.repairs) else return
  crowded = estimates.most_crowded else return

  <p class="lead crowding-lead">
    <b>{wording.stretch(workbook.sheet, crowded.stretch)}</b>
    " is the most crowded stretch, with {wording.riders_on_trams(crowded)}, or {wording.per_tram(crowded)}"
    if estimates.trips.size == 1 {
      ", which is {fill(fullest.peak)} of the tram's room."
    } else {
      ". The fullest tram is "
      <b>{workbook.sheet.trip_name(estimates.trips[fullest.trip])}</b>
      ", which leaves {workbook.sheet.stop_name(fullest.peak.stretch)} with {fullest.peak.load} aboard, or {fill(fullest.peak)} of its room."
    }
  </p>
}

fn fill(peak: Peak) -> Text { wording.percent(peak.load, workbook.sheet.capacity) }

view TotalLoads() {
  scale = Scale.around(estimates.traffic.map(traffic => F64(traffic.riders)))

  <div class="bars total-bars">
    for traffic in estimates.traffic key traffic.stretch {
      load = traffic.riders
      <div class.peak={traffic == estimates.most_crowded}>
        <div class="bar" style.height="{scale.span(F64(load))}%"></div>
        <b style.bottom="{scale.at(F64(load))}%">{wording.number(load)}</b>
      </div>
    }
    <div></div>
  </div>
}

view TramCounts() {
  <table class="tram-counts" aria-label="The trams that run over each stretch">
    <tbody>
      <tr>
        for traffic in estimates.traffic key traffic.stretch {
          <td><div class.not-run={traffic.trams == 0}>{traffic.trams}</div></td>
        }
        <th scope="row"><div>"Trams"</div></th>
      </tr>
    </tbody>
  </table>
}

// No stretch leaves the last stop, so the trips' names go in its share of the width.
view TripLoads(shows_shares: Bool) {
  capacity = workbook.sheet.capacity

  <table class="trip-loads" aria-label="Each trip's load on each stretch">
    <tbody>
      for trip in estimates.trips {
        name = workbook.sheet.trip_name(trip)
        repair = workbook.repairs[trip]
        <tr>
          for stretch, load in loads(repair.calls) key stretch {
            if not repair.trip.runs_over(stretch) {
              <td data-tip="{name} doesn't run {wording.stretch(workbook.sheet, stretch)}">
                <div class="not-run" role="img" aria-label="Not run">"–"</div>
              </td>
              continue
            }
            <td data-tip="{name}, {wording.stretch(workbook.sheet, stretch)}: {wording.percent(load, capacity)} full">
              <div
                class="heat"
                class.over={load > capacity}
                style.--heat="{min(load * 100 / capacity, 100)}%"
              >
                if shows_shares { {wording.percent(load, capacity)} } else { {load} }
              </div>
            </td>
          }
          <th scope="row"><div>{name}</div></th>
        </tr>
      }
    </tbody>
  </table>
}
