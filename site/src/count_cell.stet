// One count's field. It always holds what was typed, and a correction is drawn beside it.
import browser
import widgets/toasts
import ./grid_moves
import ./problems { stray_count }
import ./selection
import ./sheet { Place }
import ./trip { Entry, max_count, read_count }
import ./undoing
import ./wording
import ./workbook

fn id_of(place: Place) -> HtmlName { "count-{place.trip}-{place.stop}-{place.measure.name}" }

pub fn focus_count(place: Place) { Window.focus(id_of(place)) }

// As in a spreadsheet, typing replaces what's there. So a count is selected whenever an entry could
// begin, and that has to wait until the field shows it.
pub action select_count() {
  restart if running

  await next_draw()
  field = document.active_element?.as<HTMLInputElement>() else return
  if field.matches(".count input") { field.select() }
}

pub view CountCell(place: Place, entry: Entry, correction: Int, is_closed: Bool) {
  // Text that isn't a count stays in the field to be mended, and isn't put in the sheet.
  var mistyped: Text? = none

  live label =
    "{workbook.trip_names[place.trip]} {place.measure.label} at {workbook.stop_names[place.stop]}"

  fn take_text(text: Str, event: TextEvent) {
    // The page can't stop the browser's Undo if a script asks for it, as an extension might.
    if undoing.step_of_edit(event) is not none { return }
    typed = read_count(text)
    if typed is none and not text.is_blank() {
      @mistyped = text
      workbook.cancel_typing()
      return
    }

    @mistyped = none
    workbook.type_change(sheet => sheet.write(place, typed))
  }

  fn enter() {
    selection.choose_trip(place.trip)
    select_count()
  }

  fn finish() {
    workbook.finish_typing()
    text = replace(edit @mistyped, none) else return
    toasts.show(
      "“{text}” isn't a whole number from 0 to {max_count}, so the count is as it was.",
      kind: :error,
    )
  }

  fn cancel() {
    @mistyped = none
    workbook.cancel_typing()
  }

  fn press(event: KeyEvent) {
    is_command = event.ctrl or event.meta
    if event.key == "Escape" {
      cancel()
    } else if undoing.step_of_key(event) is not none {
      return before_step(event.handle)
    } else if not event.alt and (not event.shift or event.key == "Enter") {
      key = if event.shift { "ArrowUp" } else { event.key }
      next = grid_moves.after_key(workbook.sheet, place, key, is_command) else return
      if next != place {
        focus_count(next)
        return event.prevent_default()
      }

      // At the grid's edge there's nowhere to go, but the entry is still over.
      finish()
    } else {
      return
    }

    event.prevent_default()
    select_count()
  }

  fn before_step(handle: EventHandle) {
    if @mistyped is none { return }
    cancel()
    undoing.keep_from_page(handle)
    select_count()
  }

  fn paste(event: TextEvent) {
    // A single value is left to the field.
    if not event.text.has('\t') and not event.text.has('\n') { return }
    event.prevent_default()
    changed = grid_moves.pasted(workbook.sheet, place, event.text) catch problem {
      return toasts.show("Nothing was pasted. {problem.reason}", kind: :error)
    }

    @mistyped = none
    workbook.change(sheet => sheet = copy changed)
    select_count()
  }

  <td
    class="count {place.measure.name}"
    class.corrected={correction != 0}
    class.unserved={not entry.is_served}
    class.impossible={stray_count(entry, place.measure) is not none}
  >
    <label>
      <input
        id={id_of(place)}
        tabindex={if selection.trip == place.trip { 0 } else { -1 }}
        inputmode="numeric"
        autocomplete="off"
        aria-label={@label}
        aria-invalid={@mistyped is not none}
        aria-description={if entry.is_served { none } else { "Not served" }}
        placeholder={if entry.is_served or is_closed { none } else { "×" }}
        readonly={is_closed}
        value={@mistyped else place.measure.in_entry(entry).map(it => "{it}") else ""}
        on.beforeinput={if undoing.step_of_edit(event) is not none { before_step(event.handle) }}
        on.input={take_text(value, event)}
        on.focus={enter()}
        on.blur={finish()}
        on.keydown={press(event)}
        on.paste={paste(event)}
      />
      if correction != 0 { <ins>{wording.signed(correction)}</ins> }
    </label>
  </td>
}
