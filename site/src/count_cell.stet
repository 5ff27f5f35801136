// One count's field. It always holds what was typed, and a correction is drawn beside it.
import widgets/toasts
import ./count_focus
import ./grid_moves
import ./problems { stray_count }
import ./selection
import ./sheet { Address }
import ./trip { Entry, max_count, read_count }
import ./undoing
import ./wording
import ./workbook

pub view CountCell(address: Address, entry: Entry, correction: Int, is_closed: Bool) {
  // Text that isn't a count stays in the field to be mended, and isn't put in the sheet.
  var mistyped: Text? = none

  live label = "{workbook.trip_names[address.trip]} {address.measure.label} at {workbook.stop_names[address.stop]}"

  fn take_text(text: Str, event: TextEvent) {
    // The page can't stop the browser's Undo if a script asks for it, as an extension might.
    if undoing.step_of_edit(event) is not none { return }
    typed = read_count(text)
    if typed is none and not text.is_blank() {
      @mistyped = text
      workbook.cancel_typing()
      return
    }

    @mistyped = none
    workbook.type_change(sheet => sheet.write(address, typed))
  }

  fn enter() {
    selection.choose_trip(address.trip)
    count_focus.select_count()
  }

  fn finish() {
    workbook.finish_typing()
    text = replace(edit @mistyped, none) else return
    toasts.show(
      "“{text}” isn't a whole number from 0 to {max_count}, so the count is as it was.",
      kind: :error,
    )
  }

  fn cancel() {
    @mistyped = none
    workbook.cancel_typing()
  }

  fn take_back() -> Bool {
    if @mistyped is none { return false }
    cancel()
    true
  }

  fn press(event: KeyEvent) {
    if event.key == "Escape" {
      event.prevent_default()
      cancel()
      count_focus.select_count()
    } else if destination(address, event) is some(next) {
      event.prevent_default()
      move_to(next)
    } else {
      undoing.press_in_field(event, _ => take_back())
    }
  }

  fn move_to(next: Address) {
    if next != address { return count_focus.focus_count(next) }

    // At the grid's edge there's nowhere to go, but the entry is still over.
    finish()
    count_focus.select_count()
  }

  fn paste(event: TextEvent) {
    // A single value is left to the field.
    if not event.text.has('\t') and not event.text.has('\n') { return }
    event.prevent_default()
    changed = grid_moves.pasted(workbook.sheet, address, event.text) catch problem {
      return toasts.show("Nothing was pasted. {problem.reason}", kind: :error)
    }

    @mistyped = none
    workbook.change(sheet => sheet = copy changed)
    count_focus.select_count()
  }

  <td
    class="count {address.measure.name}"
    class.corrected={correction != 0}
    class.unserved={not entry.is_served}
    class.impossible={stray_count(entry, address.measure) is not none}
  >
    <label>
      <input
        id={count_focus.id_of(address)}
        tabindex={if selection.trip == address.trip { 0 } else { -1 }}
        inputmode="numeric"
        autocomplete="off"
        aria-label={@label}
        aria-invalid={@mistyped is not none}
        aria-description={if entry.is_served { none } else { "Not served" }}
        placeholder={if entry.is_served or is_closed { none } else { "×" }}
        readonly={is_closed}
        value={@mistyped else address.measure.in_entry(entry).map(it => "{it}") else ""}
        on.beforeinput={undoing.before_edit_in_field(event, _ => take_back())}
        on.input={take_text(value, event)}
        on.focus={enter()}
        on.blur={finish()}
        on.keydown={press(event)}
        on.paste={paste(event)}
      />
      if correction != 0 { <ins>{wording.signed(correction)}</ins> }
    </label>
  </td>
}

// Where a key leads, if it's one that moves. Shift+Enter goes up, and with Shift or Alt any other
// key is left to the field.
fn destination(from: Address, event: KeyEvent) -> Address? {
  if event.alt or (event.shift and event.key != "Enter") { return none }
  key = if event.shift { "ArrowUp" } else { event.key }
  grid_moves.after_key(workbook.sheet, from, key, event.ctrl or event.meta)
}
