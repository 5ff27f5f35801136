// Undo and Redo by the keys and the browser's menus, which do what the page's buttons do.
//
// The browser has an Undo of its own, with one history for all of the page's fields. It can take a
// digit off a count from anywhere, so it's only allowed within a dialog.
import browser
import widgets/shortcuts
import ./count_cell
import ./workbook

pub type Step = undo | redo

// `keys_of` knows which key is Z on a layout that has no such letter.
pub fn step_of_key(event: KeyEvent) -> Step? {
  match try shortcuts.keys_of(event) {
    "mod+z" => :undo
    "mod+shift+z" | "mod+y" | "mod+shift+y" => :redo
    else => none
  }
}

pub fn step_of_edit(event: TextEvent) -> Step? {
  match event.input_type {
    "historyUndo" => :undo
    "historyRedo" => :redo
    else => none
  }
}

// A dialog's keys never get here.
pub fn press(event: KeyEvent) {
  step = step_of_key(event) else return
  event.prevent_default()
  take_step(step)
}

// The event's target is the field that the browser would change, which needn't have the focus.
pub fn before_edit(event: TextEvent) {
  step = step_of_edit(event) else return
  if browser.event_of(event.handle)?.target?.as<Element>()?.closest("dialog") is not none { return }
  event.prevent_default()
  if document.query_selector("dialog[open]") is none { take_step(step) }
}

fn take_step(step: Step) {
  match step {
    :undo => workbook.undo_change()
    :redo => workbook.redo_change()
  }

  count_cell.select_count()
}

// For a field whose text isn't in the sheet. Taking that back is a step, so the page takes no
// other.
pub fn keep_from_page(handle: EventHandle) {
  event = browser.event_of(handle) else return
  event.prevent_default()
  event.stop_propagation()
}
