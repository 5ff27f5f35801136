// Lets the planner try a shorter route, and shows who it would strand.
import browser
import fields
import extra/data_table
import widgets/range_slider { Range }
import ./arcs { Arcs }
import ./estimates
import ./line_figure { LineFigure }
import ./shortening { Route, impact }
import ./wording
import ./workbook

live last_stop: Size = workbook.sheet.stops.size - 1

var kept = first_try()

// `kept` can be past the end of the line for a moment, until `start_over` has run.
pub live route = Route { first: min(@kept.low, @last_stop), last: min(@kept.high, @last_stop) }
pub live effect = impact(estimates.rides, @route)

// The first route to be shown drops the last stop, unless that would leave nowhere to go.
fn first_try() -> Range { Range { low: 0, high: max(@last_stop - 1, 1) } }

task start_over {
  restart on @last_stop, workbook.sheets_opened

  @kept = first_try()
}

pub view ShorteningPanel() {
  <section id="shortening" class="panel">
    <header>
      <h3>"A shorter route"</h3>
      <p class="muted">"A rider is stranded if either of their stops closes."</p>
    </header>
    <div class="halves">
      <div class="stack">
        <Outcome/>
        <RoutePicker/>
        <p class="hint">
          "Drag either end to shorten the route. If the map doesn't fit, scroll it sideways."
        </p>
      </div>
      <div class="stack">
        <Breakdown/>
        <EveryCut/>
      </div>
    </div>
  </section>
}

// The map is the slider's only scale, so the two have one width and scroll together.
view RoutePicker() {
  // A press on the track gives it the focus too, and the map mustn't move from under the pointer.
  fn enter(handle: EventHandle) {
    if end_of(handle) is some(end) and end.matches(":focus-visible") { bring_into_sight(handle) }
  }

  <div class="route-box">
    <div>
      <LineFigure
        names={workbook.stop_names}
        route={@route}
        role="img"
        aria-label="The journeys as arcs, with the stranded ones in red"
      >
        <Arcs
          rides={estimates.rides}
          stops={@last_stop + 1}
          is_marked={ride => not @route.serves(ride)}
        />
      </LineFigure>
      <div
        class="ends"
        class.apart={@route.first < @route.last}
        style.--stops="{@last_stop + 1}"
        on.focusin={enter(event.handle)}
        on.change={bring_into_sight(event.handle)}
      >
        <range_slider.Slider
          aria-label="The stops to keep"
          low_label="First stop"
          high_label="Last stop"
          min={0}
          max={@last_stop}
          value={edit @kept}
        />
      </div>
    </div>
  </div>
}

// The room to leave on the left of a stop, and on its right.
const thumb_pixels = 24.0
const name_pixels = 64.0

fn end_of(handle: EventHandle) -> HTMLInputElement? {
  browser.event_of(handle)?.target?.as<HTMLInputElement>()
}

// Scrolls the map just far enough to show the stop that an end is at, with its name. The browser
// doesn't, since it's content with any part of the track.
fn bring_into_sight(handle: EventHandle) {
  end = end_of(handle) else return
  box = end.closest(".route-box") else return
  stop = box.query_selector("li:nth-child({end.value_as_number + 1.0})") else return
  (x, edges) = (stop.get_bounding_client_rect().x, box.get_bounding_client_rect())
  box.scroll_left += x - max(min(x, edges.right - name_pixels), edges.left + thumb_pixels)
}

view Outcome() {
  <p class="lead shortening-lead" role="status">
    "Running only "
    <b>{wording.between(workbook.sheet, @route.first, @route.last)}</b>
    " strands "
    <b>{wording.number(@effect.stranded())}</b>
    " of {wording.riders(estimates.pooled.total())} ({wording.percent(@effect.stranded(), estimates.pooled.total())})."
  </p>
}

view Breakdown() {
  <dl class="breakdown">
    <div><dt>"Still served"</dt><dd>{wording.number(@effect.served)}</dd></div>
    <div class="lost"><dt>"Can't get on"</dt><dd>{wording.number(@effect.lose_start)}</dd></div>
    <div class="lost"><dt>"Can't get off"</dt><dd>{wording.number(@effect.lose_end)}</dd></div>
    <div class="lost"><dt>"Can't do either"</dt><dd>{wording.number(@effect.lose_both)}</dd></div>
  </dl>
}

// The riders who are stranded by cutting just one end of the line back to a stop.
data Cut { stop: Size, name: Text, starting: Int, ending: Int }
pub Cut is fields.Fields

view EveryCut() {
  live cuts = List.filled_by(@last_stop + 1, stop => Cut {
    stop,
    name: workbook.sheet.stop_name(stop),
    starting: impact(estimates.rides, Route { first: stop, last: @last_stop }).stranded(),
    ending: impact(estimates.rides, Route { first: 0, last: stop }).stranded(),
  })

  live columns = [
    data_table.column("name", "Stranded if trams…", sortable: false),
    data_table.column("starting", "start here", sortable: false),
    data_table.column("ending", "end here", sortable: false),
  ]
  live table = data_table.table(@cuts, cut => "{cut.stop}", @columns, is_paged: false)

  <data_table.Table
    table={@table}
    label="Riders stranded by cutting one end"
    cards={false}
    class="cuts"
    style.max-height="27rem"
  >
    view cell(cut, field) {
      match field {
        "name" => "{cut.name}"
        "starting" => "{wording.number(cut.starting)}"
        else => "{wording.number(cut.ending)}"
      }
    }
  </data_table.Table>
}
