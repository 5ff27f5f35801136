// Moving about the grid and pasting into it. Loads aren't typed, so here a trip has three columns.
import extra/data_table/cells { Cell }
import extra/data_table/clipboard_text
import ./measure { Measure }
import ./sheet { Address, Sheet }
import ./trip { max_count, read_count }

const columns_per_trip = Measure.all.size
const stops_per_page = 10

fn cell_of(address: Address) -> Cell {
  claim result.line == address.stop and result.column == column_of(address)

  Cell { line: address.stop, column: address.trip * columns_per_trip + Int(address.measure) }
}

fn address_of(cell: Cell) -> Address {
  claim result.stop == cell.line and column_of(result) == cell.column

  measure = Measure.all[cell.column % columns_per_trip]
  Address { trip: cell.column / columns_per_trip, stop: cell.line, measure }
}

fn last_cell(sheet: Sheet) -> Cell {
  Cell { line: sheet.stops.size - 1, column: sheet.trips.size * columns_per_trip - 1 }
}

// Where a key leads, if it's one that moves. `is_jump` says that Control or Command is held.
pub fn after_key(sheet: Sheet, from: Address, key: Str, is_jump: Bool) -> Address? {
  (cell, last) = (cell_of(from), last_cell(sheet))

  // Enter goes down a column, and on to the top of the next.
  if key == "Enter" and cell.line == last.line and cell.column < last.column {
    return address_of(Cell { line: 0, column: cell.column + 1 })
  }

  move = try cells.move_for(if key == "Enter" { "ArrowDown" } else { key }, is_jump, false)
  address_of(cell.after(move, last, stops_per_page))
}

pub data BadPaste { reason: Text }

// An address's column, as the planner sees it. Each trip has On, Off and Heads, in that order.
spec fn column_of(address: Address) -> Int {
  3 * address.trip + match address.measure {
    :boardings => 0
    :exits => 1
    :head_count => 2
  }
}

// The text that lands on an address, if the block covers it.
spec fn text_over(block: [List<Text>], corner: Address, address: Address) -> Text? {
  (down, across) = (Int(address.stop) - corner.stop, column_of(address) - column_of(corner))
  if 0 <= down < block.size and 0 <= across < block[down].size { block[down][across] } else { none }
}

// Whether a text can be typed this far from the corner. Only a blank fits Heads at a trip's last
// stop, or at one that it doesn't serve.
spec fn can_land(sheet: Sheet, corner: Address, down: Int, across: Int, text: Str) -> Bool {
  column = column_of(corner) + across
  is_closed = column % 3 == 2 and not sheet.trips[column / 3].takes_head_count(corner.stop + down)
  if read_count(text) is none { text.is_blank() } else { not is_closed }
}

spec fn fits(sheet: Sheet, corner: Address, block: [List<Text>]) -> Bool {
  corner.stop + block.size <= sheet.stops.size
    and (every down, texts in block {
      column_of(corner) + texts.size <= 3 * sheet.trips.size
        and (every across, text in texts { can_land(sheet, corner, down, across, text) })
    })
}

// Pastes the cells that a spreadsheet put on the clipboard.
pub fn pasted(sheet: Sheet, corner: Address, text: Str) -> Sheet {
  with_block(sheet, corner, clipboard_text.read(text))
}

// The sheet with a block from a spreadsheet laid over it, from this corner on.
fn with_block(sheet: Sheet, corner: Address, block: [List<Text>]) -> Sheet {
  require corner.trip < sheet.trips.size and corner.stop < sheet.stops.size
  claim succeeds == fits(sheet, corner, block)
  claim if succeeds { result.differs_only_in_counts_from(sheet) }

  // Each count under the block becomes what's written there, and every other is left alone.
  claim if succeeds {
    every address: Address {
      if sheet.has(address) {
        result.count_at(address) == match text_over(block, corner, address) {
          some(text) => read_count(text)
          none => sheet.count_at(address)
        }
      }
    }
  }

  (start, last) = (cell_of(corner), last_cell(sheet))
  stops: List<Size> = List.filled_by(last.line + 1 - start.line, below => start.line + below)
  rows = cells.paste(block, stops, last.column + 1 - start.column, 1, 1)
    else fail BadPaste { reason: "It runs off the grid, so add stops or trips first." }

  var changed = sheet
  for down, row in rows {
    invariant changed.differs_only_in_counts_from(sheet)
    invariant is_laid_up_to(changed, sheet, corner, block, down, 0)
    invariant every above in 0..down {
      every across, text in block[above] { can_land(sheet, corner, above, across, text) }
    }

    for across, typed in row.texts {
      invariant changed.differs_only_in_counts_from(sheet)
      invariant is_laid_up_to(changed, sheet, corner, block, down, across)
      invariant every left in 0..across { can_land(sheet, corner, down, left, block[down][left]) }

      address = address_of(Cell { line: row.row, column: start.column + across })
      prove address.trip == (column_of(corner) + across) / 3 and address.stop == corner.stop + down
      prove changed.has(address) == sheet.has(address)
      write_text(edit changed, address, typed)
      prove can_land(sheet, corner, down, across, typed)
    }
  }

  changed
}

spec fn is_laid_up_to(
  changed: Sheet,
  sheet: Sheet,
  corner: Address,
  block: [List<Text>],
  down: Int,
  across: Int,
) -> Bool {
  every address: Address {
    if sheet.has(address) {
      is_done = address.stop < corner.stop + down
        or (address.stop == corner.stop + down and column_of(address) < column_of(corner) + across)
      changed.count_at(address) == match text_over(block, corner, address) {
        some(text) if is_done => read_count(text)
        else => sheet.count_at(address)
      }
    }
  }
}

fn write_text(edit sheet: Sheet, address: Address, text: Str) {
  count = read_count(text)
  if count is none and not text.is_blank() {
    fail BadPaste { reason: "“{text}” isn't a whole number from 0 to {max_count}." }
  }

  if sheet.has(address) {
    sheet.write(address, count)
  } else if count is not none {
    (trip, stop) = (sheet.trip_name(address.trip), sheet.stop_name(address.stop))
    if not sheet.trips[address.trip].entries[address.stop].is_served {
      fail BadPaste { reason: "It has a head count at {stop}, which {trip} doesn't serve." }
    }

    fail BadPaste { reason: "It has a head count at the last stop of {trip}, which is {stop}." }
  }
}
