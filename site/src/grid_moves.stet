// Moving about the grid and pasting into it. Loads aren't typed, so here a trip has three columns.
import extra/data_table/cells { Cell }
import extra/data_table/clipboard_text
import ./measure { Measure }
import ./sheet { Place, Sheet }
import ./trip { max_count, read_count }

const columns_per_trip = Measure.all.size
const stops_per_page = 10

fn cell_of(place: Place) -> Cell {
  Cell { line: place.stop, column: place.trip * columns_per_trip + Int(place.measure) }
}

fn place_of(cell: Cell) -> Place {
  measure = Measure.all[cell.column % columns_per_trip]
  Place { trip: cell.column / columns_per_trip, stop: cell.line, measure }
}

fn last_cell(sheet: Sheet) -> Cell {
  Cell { line: sheet.stops.size - 1, column: sheet.trips.size * columns_per_trip - 1 }
}

// Where a key leads, if it's one that moves. `is_jump` says that Control or Command is held.
pub fn after_key(sheet: Sheet, from: Place, key: Str, is_jump: Bool) -> Place? {
  (cell, last) = (cell_of(from), last_cell(sheet))

  // Enter goes down a column, and on to the top of the next.
  if key == "Enter" and cell.line == last.line and cell.column < last.column {
    return place_of(Cell { line: 0, column: cell.column + 1 })
  }

  move = try cells.move_for(if key == "Enter" { "ArrowDown" } else { key }, is_jump, false)
  place_of(cell.after(move, last, stops_per_page))
}

pub data BadPaste { reason: Text }

// The sheet with a block from a spreadsheet laid over it, from this corner on.
pub fn pasted(sheet: Sheet, corner: Place, text: Str) -> Sheet {
  (start, last) = (cell_of(corner), last_cell(sheet))
  stops: List<Size> = List.filled_by(last.line + 1 - start.line, below => start.line + below)
  rows = cells.paste(clipboard_text.read(text), stops, last.column + 1 - start.column, 1, 1)
    else fail BadPaste { reason: "It runs off the grid, so add stops or trips first." }

  var changed = sheet
  for row in rows {
    for across, typed in row.texts {
      write_text(
        edit changed,
        place_of(Cell { line: row.row, column: start.column + across }),
        typed,
      )
    }
  }

  changed
}

fn write_text(edit sheet: Sheet, place: Place, text: Str) {
  count = read_count(text)
  if count is none and not text.is_blank() {
    fail BadPaste { reason: "“{text}” isn't a whole number from 0 to {max_count}." }
  }

  if sheet.has(place) {
    sheet.write(place, count)
  } else if count is not none {
    fail BadPaste { reason: "It has a head count at the last stop, which no tram leaves." }
  }
}
