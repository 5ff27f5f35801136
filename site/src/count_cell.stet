// One count's field. It always holds what was typed, and a correction is drawn beside it.
import browser
import widgets/toasts
import ./grid_moves
import ./problems { stray_count }
import ./selection
import ./sheet { Place }
import ./trip { Entry, max_count, read_count }
import ./wording
import ./workbook

fn id_of(place: Place) -> HtmlName { "count-{place.trip}-{place.stop}-{place.measure.name}" }

pub fn focus_count(place: Place) { Window.focus(id_of(place)) }

// As in a spreadsheet, typing replaces what's there. So a count is selected whenever an entry could
// begin, and that has to wait until the field shows it.
action select_count(handle: EventHandle) {
  restart if running

  field = browser.event_of(handle)?.target?.as<HTMLInputElement>() else return
  await next_draw()
  field.select()
}

pub view CountCell(place: Place, entry: Entry, correction: Int, is_closed: Bool) {
  // Text that isn't a count stays in the field to be mended, and isn't put in the sheet.
  var mistyped: Text? = none

  live label =
    "{workbook.trip_names[place.trip]} {place.measure.label} at {workbook.stop_names[place.stop]}"

  fn take_text(text: Str) {
    typed = read_count(text)
    if typed is none and not text.is_blank() {
      @mistyped = text
      workbook.cancel_typing()
      return
    }

    @mistyped = none
    workbook.type_change(sheet => sheet.write(place, typed))
  }

  fn enter(handle: EventHandle) {
    selection.choose_trip(place.trip)
    select_count(handle)
  }

  fn finish() {
    workbook.finish_typing()
    text = replace(edit @mistyped, none) else return
    toasts.show(
      "“{text}” isn't a whole number from 0 to {max_count}, so the count is as it was.",
      kind: :error,
    )
  }

  fn cancel() {
    @mistyped = none
    workbook.cancel_typing()
  }

  fn press(event: KeyEvent) {
    is_command = event.ctrl or event.meta
    if event.key == "Escape" {
      cancel()
    } else if is_command and event.key.lower_ascii() is "z" | "y" {
      step_history(is_back: event.key.lower_ascii() == "z" and not event.shift)

      // The page's own shortcut would take a second step, from a field that's read-only.
      event.stop_propagation()
    } else if not event.alt and (not event.shift or event.key == "Enter") {
      key = if event.shift { "ArrowUp" } else { event.key }
      next = grid_moves.after_key(workbook.sheet, place, key, is_command) else return
      if next != place {
        focus_count(next)
        return event.prevent_default()
      }

      // At the grid's edge there's nowhere to go, but the entry is still over.
      finish()
    } else {
      return
    }

    event.prevent_default()
    select_count(event.handle)
  }

  fn step_history(is_back: Bool) {
    if @mistyped is not none { return cancel() }
    if is_back { workbook.undo_change() } else { workbook.redo_change() }
  }

  fn paste(event: TextEvent) {
    // A single value is left to the field.
    if not event.text.has('\t') and not event.text.has('\n') { return }
    event.prevent_default()
    changed = grid_moves.pasted(workbook.sheet, place, event.text) catch problem {
      return toasts.show("Nothing was pasted. {problem.reason}", kind: :error)
    }

    @mistyped = none
    workbook.change(sheet => sheet = copy changed)
    select_count(event.handle)
  }

  <td
    class="count {place.measure.name}"
    class.corrected={correction != 0}
    class.unserved={not entry.is_served}
    class.impossible={stray_count(entry, place.measure) is not none}
  >
    <label>
      <input
        id={id_of(place)}
        tabindex={if selection.trip == place.trip { 0 } else { -1 }}
        inputmode="numeric"
        autocomplete="off"
        aria-label={@label}
        aria-invalid={@mistyped is not none}
        aria-description={if entry.is_served { none } else { "Not served" }}
        placeholder={if entry.is_served or is_closed { none } else { "×" }}
        readonly={is_closed}
        value={@mistyped else place.measure.in_entry(entry).map(it => "{it}") else ""}
        on.input={take_text(value)}
        on.focus={enter(event.handle)}
        on.blur={finish()}
        on.keydown={press(event)}
        on.paste={paste(event)}
      />
      if correction != 0 { <ins>{wording.signed(correction)}</ins> }
    </label>
  </td>
}
