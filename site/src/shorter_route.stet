// The shorter route that's being tried. It's only a way of looking, so it isn't saved.
import widgets/range_slider { Range }
import ./estimates
import ./shortening { Route, impact }
import ./workbook

pub live last_stop: Size = workbook.sheet.stops.size - 1

var kept = first_try()

// `kept` can be past the end of the line for a moment, until `start_over` has run.
pub live route = Route { first: min(@kept.low, @last_stop), last: min(@kept.high, @last_stop) }
pub live effect = impact(estimates.rides, @route)

// The first route to be shown drops the last stop, unless that would leave nowhere to go.
fn first_try() -> Range { Range { low: 0, high: max(@last_stop - 1, 1) } }

task start_over {
  restart on @last_stop, workbook.sheets_opened

  @kept = first_try()
}

// This is here since only a var's own file can tie a control to it.
pub view Slider() {
  <range_slider.Slider
    aria-label="The stops to keep"
    low_label="First stop"
    high_label="Last stop"
    min={0}
    max={@last_stop}
    value={edit @kept}
  />
}
