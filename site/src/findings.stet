// The main results, at the top of the page. Each leads to the part that has the details.
import ./estimates
import ./shorter_route
import ./wording
import ./workbook

pub view Findings() {
  to_repair = workbook.repairs.count(repair => repair.size() > 0)

  <nav class="findings" aria-label="Findings">
    <a href="#counts">
      <small>"Trips to repair"</small>
      <b>"{to_repair} of {workbook.repairs.size}"</b>
      <span>
        "{wording.riders(workbook.repairs.sum(repair => repair.size()))} added or taken away"
      </span>
    </a>
    if estimates.rides.is_empty() {
      <p class="waiting">
        "Journeys, crowding and shorter routes come once a trip is counted to its last stop."
      </p>
    } else {
      <Estimated/>
    }
    <p class="notice" aria-live="polite">
      if not estimates.doubts.is_empty() {
        <a class="doubtful badge warning" href="#estimates">
          {wording.doubtful_trips(estimates.doubts.size)}
        </a>
      }
    </p>
  </nav>
}

view Estimated() {
  source = estimates.only.map(trip => "{workbook.sheet.trip_name(trip)} only")
    else estimates.trips.size.with_noun("trip")
  route = shorter_route.route
  crowded = estimates.most_crowded else return

  <a href="#journeys">
    <small>"Journeys estimated"</small>
    <b>{wording.number(estimates.pooled.total())}</b>
    <span>"from {source}"</span>
  </a>
  <a href="#crowding">
    <small>"Most crowded stretch"</small>
    <b>{wording.stretch(workbook.sheet, crowded.stretch)}</b>
    <span>"{wording.per_tram(crowded)}: {wording.riders_on_trams(crowded)}"</span>
  </a>
  <a href="#shortening">
    <small>"Stranded by a shorter route"</small>
    <b>{wording.riders(shorter_route.effect.stranded())}</b>
    <span>"if it's {wording.between(workbook.sheet, route.first, route.last)}"</span>
  </a>
}
