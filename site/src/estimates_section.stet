// The part of the page that says what the corrected counts show.
import ./crowding_panel { CrowdingPanel }
import ./estimates
import ./journeys_panel { JourneysPanel }
import ./shortening_panel { ShorteningPanel }
import ./workbook

pub view EstimatesSection() {
  <header class="estimates">
    <h2>"Estimates from"</h2>
    <select
      aria-label="Trips to estimate from"
      value={estimates.only}
      on.change={estimates.choose(value)}
    >
      <option value="">
        if estimates.usable.size == workbook.sheet.trips.size {
          "All trips"
        } else {
          "All usable trips"
        }
      </option>
      for trip in estimates.usable {
        <option value="{trip}">"{workbook.sheet.trip_name(trip)} only"</option>
      }
    </select>
    <LeftOut/>
  </header>
  if estimates.rides.is_empty() {
    <p class="panel empty">
      "There's nothing to estimate yet. That takes a trip with riders, counted to the last stop."
    </p>
  } else {
    <JourneysPanel/>
    <CrowdingPanel/>
    <ShorteningPanel/>
  }
}

view LeftOut() {
  reasons = List
    .filled_by(workbook.sheet.trips.size, trip => trip)
    .filter(trip => not estimates.usable.has(trip))
    .map(trip => {
      why = if workbook.sheet.trips[trip].is_set_aside { "by choice" } else { "unfinished" }
      "{workbook.sheet.trip_name(trip)} ({why})"
    })

  if not reasons.is_empty() {
    <p class="left-out muted">"Left out: {reasons.join(", ")}"</p>
  }
}
