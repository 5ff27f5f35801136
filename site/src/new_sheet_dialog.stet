// The dialog that starts a sheet from a list of stops.
import widgets/dialog
import ./sheet { Sheet, max_stops }
import ./workbook

// These outlast the dialog, so that closing it doesn't throw away a long list of stops.
var name = ""
var stops = ""

pub view NewSheetDialog(on.close) {
  var is_refused = false

  live names: List<Text> =
    @stops.lines().filter(line => not line.is_blank()).map(line => "{line.trim()}")

  fn start() {
    sheet = Sheet.blank(@name.trim(), @names) catch _ {
      @is_refused = true
      return
    }

    workbook.open(sheet)
    @name = ""
    @stops = ""
    on.close()
  }

  action use_way_back() {
    skip if running

    if not @names.is_empty() {
      is_sure = await dialog.confirm(
        "Replace the stops that you've listed?",
        accept: "Replace",
        decline: "Keep mine",
      )
      if not is_sure { return }
    }

    @stops = workbook.stop_names.reversed().join("\n")
  }

  <dialog.AlertDialog aria-label="New sheet" on.close={on.close()}>
    <form on.submit={start()}>
      <h2>"New sheet"</h2>
      <label>
        "Line and direction" <input placeholder="Green Line, northbound" value={edit @name}/>
      </label>
      <label>
        "Stops, one to a line"
        <textarea rows="8" value={edit @stops} on.input={@is_refused = false}></textarea>
      </label>
      <button type="button" class="link" on.click={use_way_back()}>
        "Use this sheet's stops, in reverse"
      </button>
      if @is_refused {
        <p class="alert danger" role="alert">
          "A line needs from 2 to {max_stops} stops, and this has {@names.size}."
        </p>
      }
      if workbook.has_work {
        <p class="muted">"This replaces the sheet that's open. {workbook.replacing_warning}"</p>
      }
      <footer>
        <button type="button" on.click={on.close()}>"Cancel"</button>
        <button class="primary">"Start counting"</button>
      </footer>
    </form>
  </dialog.AlertDialog>
}
