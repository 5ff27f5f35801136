// Undo and Redo by the keys and the browser's menus, which do what the page's buttons do.
//
// The browser has an Undo of its own, with one history for all of the page's fields. It can take a
// digit off a count from anywhere, so it's only allowed within a dialog.
import browser
import widgets/shortcuts
import ./count_focus
import ./workbook

pub type Step = undo | redo

// `keys_of` knows which key is Z on a layout that has no such letter.
fn step_of_key(event: KeyEvent) -> Step? {
  match try shortcuts.keys_of(event) {
    "mod+z" => :undo
    "mod+shift+z" | "mod+y" | "mod+shift+y" => :redo
    else => none
  }
}

pub fn step_of_edit(event: TextEvent) -> Step? {
  match event.input_type {
    "historyUndo" => :undo
    "historyRedo" => :redo
    else => none
  }
}

// Stet never lets a keydown out of a dialog, so this needn't look for one, as `before_edit` does.
pub fn press(event: KeyEvent) {
  step = step_of_key(event) else return
  event.prevent_default()
  take_step(step)
}

// The event's target is the field that the browser would change, which needn't have the focus.
pub fn before_edit(event: TextEvent) {
  step = step_of_edit(event) else return
  if browser.event_of(event.handle)?.target?.as<Element>()?.closest("dialog") is not none { return }
  event.prevent_default()
  if document.query_selector("dialog[open]") is none { take_step(step) }
}

fn take_step(step: Step) {
  match step {
    :undo => workbook.undo_change()
    :redo => workbook.redo_change()
  }

  count_focus.select_count()
}

// A field that can hold text which isn't in the sheet passes its own events to these two. Before a
// step, its `take_back` returns whether it has dropped such text. They aren't a view around the
// field, since one for each count makes the largest sheet a tenth slower to load.
pub fn press_in_field(event: KeyEvent, take_back: fn(HTMLInputElement) -> Bool) {
  if step_of_key(event) is not none { let_field_go_first(event.handle, take_back) }
}

pub fn before_edit_in_field(event: TextEvent, take_back: fn(HTMLInputElement) -> Bool) {
  if step_of_edit(event) is not none { let_field_go_first(event.handle, take_back) }
}

// Dropping the field's text is a step, so the page then takes no other.
fn let_field_go_first(handle: EventHandle, take_back: fn(HTMLInputElement) -> Bool) {
  event = browser.event_of(handle) else return
  field = event.target?.as<HTMLInputElement>() else return
  if not take_back(field) { return }
  event.prevent_default()
  event.stop_propagation()
  count_focus.select_count()
}
