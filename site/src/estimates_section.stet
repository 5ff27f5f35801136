// The part of the page that says what the corrected counts show.
import ./crowding_panel { CrowdingPanel }
import ./estimates
import ./journeys_panel { JourneysPanel }
import ./shortening_panel { ShorteningPanel }
import ./wording
import ./workbook

pub view EstimatesSection() {
  <header id="estimates" class="estimates">
    <h2>"Estimates from"</h2>
    <select
      aria-label="Trips to estimate from"
      value={estimates.only}
      on.change={estimates.choose(value)}
    >
      <option value="">
        if estimates.usable.size == workbook.sheet.trips.size {
          "All trips"
        } else {
          "All usable trips"
        }
      </option>
      for trip in estimates.usable {
        <option value="{trip}">"{workbook.sheet.trip_name(trip)} only"</option>
      }
    </select>
    <LeftOut/>
    if not estimates.doubts.is_empty() { <DoubtfulTrips/> }
  </header>
  if estimates.rides.is_empty() {
    <p class="panel empty">
      "There's nothing to estimate yet. That takes a trip with riders, counted to its last stop."
    </p>
  } else {
    <JourneysPanel/>
    <CrowdingPanel/>
    <ShorteningPanel/>
  }
}

view DoubtfulTrips() {
  <div class="doubtful">
    <p id="doubtful-trips">"Doubtful, but in the estimates:"</p>
    <ul aria-labelledby="doubtful-trips">
      for doubt in estimates.doubts key doubt.trip {
        <li class="badge warning">
          "{workbook.sheet.trip_name(doubt.trip)} ({wording.riders(doubt.riders)} changed)"
        </li>
      }
    </ul>
  </div>
}

view LeftOut() {
  reasons = List
    .filled_by(workbook.sheet.trips.size, trip => trip)
    .filter(trip => not estimates.usable.has(trip))
    .map(trip => {
      why = if workbook.sheet.trips[trip].is_left_out { "by choice" } else { "unfinished" }
      "{workbook.sheet.trip_name(trip)} ({why})"
    })

  if not reasons.is_empty() {
    <p class="left-out muted">"Left out: {reasons.join(", ")}"</p>
  }
}
