// The map of the line, with the slider that shortens the route under it.
import browser
import ./arcs { Arcs }
import ./estimates
import ./line_figure { LineFigure }
import ./shorter_route
import ./workbook

// The map is the slider's only scale, so the two have one width and scroll together.
pub view RoutePicker() {
  // A press on the track gives it the focus too, and the map mustn't move from under the pointer.
  fn enter(handle: EventHandle) {
    if end_of(handle) is some(end) and end.matches(":focus-visible") { bring_into_sight(handle) }
  }

  <div class="route-box">
    <div>
      <LineFigure
        names={workbook.stop_names}
        route={shorter_route.route}
        role="img"
        aria-label="The journeys as arcs, with the stranded ones in red"
      >
        <Arcs
          rides={estimates.rides}
          stops={shorter_route.last_stop + 1}
          is_marked={ride => not shorter_route.route.serves(ride)}
        />
      </LineFigure>
      <div
        class="ends"
        class.apart={shorter_route.route.first < shorter_route.route.last}
        style.--stops="{shorter_route.last_stop + 1}"
        on.focusin={enter(event.handle)}
        on.change={bring_into_sight(event.handle)}
      >
        <shorter_route.Slider/>
      </div>
    </div>
  </div>
}

// The room to leave on the left of a stop, and on its right.
const thumb_pixels = 24.0
const name_pixels = 64.0

fn end_of(handle: EventHandle) -> HTMLInputElement? {
  browser.event_of(handle)?.target?.as<HTMLInputElement>()
}

// Scrolls the map just far enough to show the stop that an end is at, with its name. The browser
// doesn't, since it's content with any part of the track.
fn bring_into_sight(handle: EventHandle) {
  end = end_of(handle) else return
  box = end.closest(".route-box") else return
  stop = box.query_selector("li:nth-child({end.value_as_number + 1.0})") else return
  (x, edges) = (stop.get_bounding_client_rect().x, box.get_bounding_client_rect())
  box.scroll_left += x - max(min(x, edges.right - name_pixels), edges.left + thumb_pixels)
}
