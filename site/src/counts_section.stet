// The part of the page in which the counts are typed and repaired.
import icons { Icon }
import ./count_focus { focus_count }
import ./count_grid { CountGrid }
import ./sheet { Address, max_trips }
import ./stops_dialog { StopsDialog }
import ./trip_panel { TripPanel }
import ./workbook

pub view CountsSection() {
  var is_editing_stops = false

  fn add_trip() {
    workbook.change(sheet => sheet.add_trip())
    focus_count(Address { trip: workbook.sheet.trips.size - 1, stop: 0, measure: :boardings })
  }

  <section id="counts" class="panel">
    <header>
      <h2>"Counts"</h2>
      <ul class="legend">
        <li class="key-impossible">"Can't be true"</li>
        <li class="key-unserved">"Not served"</li>
        <li class="key-correction">"A proposed correction. What you typed is never changed"</li>
      </ul>
      <div class="row end">
        <button on.click={@is_editing_stops = true}><Icon name={icons.route}/>"Edit stops"</button>
        <button
          class="primary"
          disabled={workbook.sheet.trips.size >= max_trips}
          on.click={add_trip()}
        >
          <Icon name={icons.plus}/>"Add trip"
        </button>
      </div>
    </header>
    <div class="workbench">
      <CountGrid/>
      <TripPanel/>
    </div>
    if @is_editing_stops { <StopsDialog on.close={@is_editing_stops = false}/> }
  </section>
}
