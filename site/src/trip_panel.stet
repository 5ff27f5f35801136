// The trip that's being worked on: what's wrong with its counts, and what the page proposes.
import widgets/toasts
import ./measure { Measure }
import ./problems { Problem, problem_at, stray_count }
import ./remove_button { RemoveButton }
import ./repair { Repair }
import ./selection
import ./service { Service }
import ./service_picker { ServicePicker }
import ./trip_chart { TripChart }
import ./wording
import ./workbook

pub view TripPanel() {
  repair = workbook.repairs[selection.trip]

  <section class="trip-panel halves" aria-label="The chosen trip">
    <div class="stack">
      <TripControls trip={selection.trip} repair={repair} key={selection.trip}/>
      <ServicePicker trip={selection.trip} service={Service.of(repair.trip)} key={selection.trip}/>
      <Diagnosis repair={repair}/>
    </div>
    <TripChart repair={repair}/>
  </section>
}

view TripControls(trip: Size, repair: Repair) {
  fn remove() {
    toasts.show("Removed {workbook.sheet.trip_name(trip)}. Undo brings it back.")
    workbook.change(sheet => sheet.remove_trip(trip))
  }

  <div class="row controls">
    <label class="name">
      "Trip"
      <input
        aria-label="Trip name"
        value={repair.trip.name}
        on.input={workbook.type_change(sheet => sheet.rename_trip(trip, value))}
        on.blur={workbook.finish_typing()}
      />
    </label>
    <label>
      <input
        type="checkbox"
        checked={repair.trip.is_left_out}
        on.change={workbook.change(sheet => sheet.set_left_out(trip, checked))}
      />
      "Leave out of the estimates"
    </label>
    <RemoveButton
      class="ghost icon end"
      aria-label="Remove this trip"
      data-tip="Remove this trip"
      disabled={workbook.repairs.size == 1}
      on.remove={remove()}
    />
  </div>
}

view Diagnosis(repair: Repair) {
  if repair.trip.stops_counted() == 0 {
    <p class="advice">
      "Type how many got on and off at each stop, or paste them from a spreadsheet. Under Heads, put any exact count of those aboard as the tram left."
    </p>
  } else if not repair.trip.is_complete() {
    <p class="advice">
      "This trip is unfinished, so it needn't end empty. It's complete once it has a count under Off at its last stop, {workbook.sheet.stop_name(repair.trip.last_stop())}."
    </p>
  } else if repair.size() == 0 {
    <p class="advice">"These counts balance as they are, so nothing is corrected."</p>
  }
  if repair.size() > 0 {
    <h3>"What can't be true"</h3>
    <ul class="problems">
      for stop, entry in repair.trip.entries key stop {
        for measure in Measure.all {
          if stray_count(entry, measure) is some(problem) {
            <Explained stop={stop} problem={problem}/>
          }
        }
        if repair.trip.shows_load(stop) and problem_at(repair.trip, stop) is some(problem) {
          <Explained stop={stop} problem={problem}/>
        }
      }
    </ul>
    <h3>"The smallest repair changes the counts by {wording.riders(repair.size())}"</h3>
    <Corrections repair={repair}/>
    if repair.is_doubtful() {
      <p class="alert warning">
        "That's a lot for a trip of this size. Look for a typing slip, or leave the trip out of the estimates."
      </p>
    }
  }
}

view Explained(stop: Size, problem: Problem) {
  <li><b>"{workbook.sheet.stop_name(stop)}: "</b>{wording.explain(problem)}</li>
}

view Corrections(repair: Repair) {
  <ul class="corrections">
    for correction in repair.corrections() key (correction.stop, correction.measure) {
      <li>
        "{workbook.sheet.stop_name(correction.stop)} {correction.measure.label}: "
        {correction.counted.map(count => "{count}") else "blank"}
        <ins>" → {correction.corrected}"</ins>
      </li>
    }
  </ul>
}
