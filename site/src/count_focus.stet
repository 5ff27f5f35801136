// Moves the focus to a count's field, and selects what's in it.
import browser
import ./sheet { Address }

pub fn id_of(address: Address) -> HtmlName {
  "count-{address.trip}-{address.stop}-{address.measure.name}"
}

pub fn focus_count(address: Address) { Window.focus(id_of(address)) }

// As in a spreadsheet, typing replaces what's there. So a count is selected whenever an entry could
// begin, and that has to wait until the field shows it.
pub action select_count() {
  restart if running

  await next_draw()
  field = document.active_element?.as<HTMLInputElement>() else return
  if field.matches(".count input") { field.select() }
}
