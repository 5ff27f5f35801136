// The dialog in which stops are named, added and removed.
import icons { Icon }
import widgets/dialog
import widgets/toasts
import ./remove_button { RemoveButton }
import ./sheet { max_stops }
import ./workbook

pub view StopsDialog(on.close) {
  fn close() {
    workbook.finish_typing()
    on.close()
  }

  <dialog.Dialog aria-label="Stops" on.close={close()}>
    <h2>"Stops"</h2>
    <p class="muted">
      "List them in the order that the trams call. Removing a stop removes its counts."
    </p>
    <ol tabindex="-1">
      for stop, name in workbook.sheet.stops key stop { <StopRow stop={stop} name={name}/> }
    </ol>
    <footer>
      <button disabled={is_full()} on.click={insert(workbook.sheet.stops.size)}>
        <Icon name={icons.plus}/>"Add a stop at the end"
      </button>
      <button class="primary" on.click={close()}>"Done"</button>
    </footer>
  </dialog.Dialog>
}

fn is_full() -> Bool { workbook.sheet.stops.size >= max_stops }

fn insert(stop: Size) {
  workbook.change(sheet => sheet.insert_stop(stop))
  Window.focus("stop-name-{stop}")
}

view StopRow(stop: Size, name: Str) {
  live label = workbook.sheet.stop_name(stop)

  action remove() {
    skip if running

    (removed, was) = (@label, workbook.sheet)
    needing = was.trips_needing(stop).map(trip => was.trip_name(trip))
    if not needing.is_empty() {
      return toasts.show(
        "{removed} wasn't removed, since {needing.join(", ")} would serve fewer than two stops.",
        kind: :error,
      )
    }

    if was.has_counts_at(stop) {
      is_sure = await dialog.confirm(
        "Remove {removed} and its counts?",
        detail: "Undo brings them back.",
        accept: "Remove",
        is_destructive: true,
      )

      // Another tab may have changed the stops while the question was open.
      if not is_sure or workbook.sheet != was { return }
    }

    workbook.change(sheet => sheet.remove_stop(stop))
  }

  <li>
    <input
      id="stop-name-{stop}"
      aria-label="Name of stop {stop + 1}"
      placeholder="Stop {stop + 1}"
      value={name}
      on.input={workbook.type_change(sheet => sheet.rename_stop(stop, value))}
      on.blur={workbook.finish_typing()}
    />
    <button
      class="ghost icon"
      aria-label="Add a stop before {@label}"
      data-tip="Add a stop before this one"
      disabled={is_full()}
      on.click={insert(stop)}
    >
      <Icon name={icons.between_horizontal_start}/>
    </button>
    <RemoveButton
      class="ghost icon"
      aria-label="Remove {@label}"
      data-tip="Remove this stop"
      disabled={workbook.sheet.stops.size == 2}
      on.remove={remove()}
    />
  </li>
}
