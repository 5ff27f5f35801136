// One count's field. It always holds what was typed, and a correction is drawn beside it.
import browser
import widgets/toasts
import ./selection
import ./sheet { Place }
import ./trip { Count, max_count, read_count }
import ./wording
import ./workbook

pub view CountCell(place: Place, count: Count?, correction: Int) {
  // Text that isn't a count stays in the field to be mended, and isn't put in the sheet.
  var mistyped: Text? = none

  live label = "{workbook.sheet.trip_name(place.trip)} {place.measure.label} at {workbook.sheet.stop_name(place.stop)}"

  fn take_text(text: Str) {
    typed = read_count(text)
    if typed is none and not text.is_blank() {
      @mistyped = text
      workbook.cancel_typing()
      return
    }

    @mistyped = none
    workbook.type_change(sheet => sheet.write(place, typed))
  }

  fn enter(handle: EventHandle) {
    selection.choose_trip(place.trip)

    // As in a spreadsheet, typing replaces what's there.
    if browser.event_of(handle)?.target?.as<HTMLInputElement>() is some(field) { field.select() }
  }

  fn leave() {
    workbook.finish_typing()
    text = replace(edit @mistyped, none) else return
    toasts.show(
      "“{text}” isn't a whole number from 0 to {max_count}, so the count is as it was.",
      kind: :error,
    )
  }

  fn cancel() {
    @mistyped = none
    workbook.cancel_typing()
  }

  <td class="count {place.measure.name}" class.corrected={correction != 0}>
    <input
      inputmode="numeric"
      autocomplete="off"
      aria-label={@label}
      aria-invalid={@mistyped is not none}
      readonly={not workbook.sheet.has(place)}
      value={@mistyped else count.map(it => "{it}") else ""}
      on.input={take_text(value)}
      on.focus={enter(event.handle)}
      on.blur={leave()}
      on.keydown.escape={cancel()}
    />
    if correction != 0 { <ins>{wording.signed(correction)}</ins> }
  </td>
}
