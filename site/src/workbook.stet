// The sheet that's open. It's saved in the browser at every change, and any change can be undone.
import storage
import extra/undo
import widgets/toasts
import ./example { example }
import ./repair { Repair, repair_all }
import ./sheet { Sheet }

live untouched = example()

// Only `:unsent` outlasts a crash. Until a sheet is saved there, it's the one that an older version
// of the page left in `:local`, if any.
live store = storage.slot("sheet", @untouched, area: :unsent, on.outside_change: forget_history())
live older = storage.slot("sheet", @untouched)
live has_saved = @store.found is not none or @store.is_unreadable

var history = undo.History<Sheet>.new(max_steps: 200)

// The sheet as it was before the field that has the focus was typed in.
var before_typing: Sheet? = none

// These only save time. Any that are out of date are worked out again.
var earlier_repairs: List<Repair> = []

pub live sheet = if @has_saved { @store.value } else { @older.value }
pub live is_unreadable = if @has_saved { @store.is_unreadable } else { @older.is_unreadable }

// The grid has thousands of fields, whose labels follow these and not the whole sheet.
pub live stop_names = List.filled_by(@sheet.stops.size, stop => @sheet.stop_name(stop))
pub live trip_names = List.filled_by(@sheet.trips.size, trip => @sheet.trip_name(trip))

pub live is_example = @sheet.name == @untouched.name
pub live repairs = repair_all(@sheet.trips, @earlier_repairs)

// This goes up whenever another sheet is opened, so that choices made in the last one are dropped.
pub var sheets_opened = 0

// Whether anything would be missed if the sheet were replaced.
pub live has_work = @sheet != @untouched

pub const replacing_warning =
  "Undo brings it back until the page is reloaded. To keep it, download it first."

live has_typed = @before_typing is some(before) and before != @sheet
pub live can_undo = @has_typed or @history.can_undo()
pub live can_redo = not @has_typed and @history.can_redo()

// Makes a change that's one step to undo.
pub fn change(make_change: fn(edit Sheet)) {
  finish_typing()
  type_change(make_change)
  finish_typing()
}

pub fn open(opened: Sheet) {
  change(sheet => sheet = copy opened)
  @sheets_opened += 1
}

// Makes the change for one keystroke. Until `finish_typing`, these are all one step.
pub fn type_change(make_change: fn(edit Sheet)) {
  if @before_typing is none { @before_typing = @sheet }
  var changed = copy @sheet
  make_change(edit changed)
  save(changed)
}

pub fn finish_typing() {
  before = replace(edit @before_typing, none) else return
  if before != @sheet { @history.record(before) }
}

pub fn cancel_typing() { save(replace(edit @before_typing, none) else return) }

pub fn undo_change() {
  finish_typing()
  var earlier = copy @sheet
  if @history.undo(edit earlier) { save(earlier) }
}

pub fn redo_change() {
  finish_typing()
  var later = copy @sheet
  if @history.redo(edit later) { save(later) }
}

// A tab that was frozen may not have heard of another's saves. Its change was meant for the sheet
// that it showed, so that's dropped, and the tab catches up.
fn save(changed: Sheet) {
  @earlier_repairs = @repairs
  known = copy @store.value
  is_current = @store.change(newest => {
    if newest != known { return false }
    newest = copy changed
    true
  })

  if is_current { return }
  forget_history()
  toasts.show(
    "Another tab had changed the sheet, so your last change wasn't made. This is the newest sheet.",
    kind: :error,
  )
}

// Another tab has changed the sheet, and an Undo here would erase its work.
fn forget_history() {
  @history.clear()
  @before_typing = none
}
