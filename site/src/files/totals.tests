import csv
import ../helpers { Drawn, Few, trip_of }
import ../sheet { Sheet }
import ../trip { Trip }
import ./downloads { write_counts }
import ./file_helpers {
  cells_of, file_of, name_from, other_names, refusal, sheet_from, sheet_in, totals_names,
}
import ./opening { Reading, read_counts }

const labels: List<Str> = ["on", "OFF", "head count", "Not Served", "left out"]

// Puts in a column of totals, whose cells are the `texts` in turn.
fn insert_totals(edit cells: List<List<Text>>, column: Size, heading: Str, texts: [Text]) {
  for line, _ in copy cells {
    cells[line].insert(column, if line == 0 { heading } else { texts[line % texts.size] })
  }
}

// The row of totals.

test "a row of totals makes no difference to a sheet, whatever it holds" (
  stops: List<(Drawn, u8)>,
  offs: Few?,
  picks: (u8, u8, u8),
  totals: List<List<u8>>,
  empty_rows: Few,
) {
  last_names = totals_names + other_names
  sheet = sheet_from(stops, offs, last_names[picks.0 % last_names.size])
  var cells = cells_of(sheet)
  cells.push(["{totals_names[picks.1 % totals_names.size]}"] + totals.map(name_from))
  for _ in 0..empty_rows { cells.push(["", " "]) }
  expect read_counts("Line", file_of(cells, picks.2)) == Reading { sheet, skipped_row: true }
}

test "with no row of totals, every row is a stop" (
  stops: List<(Drawn, u8)>,
  offs: Few?,
  picks: (u8, u8),
) {
  sheet = sheet_from(stops, offs, other_names[picks.0 % other_names.size])
  expect read_counts("Line", file_of(cells_of(sheet), picks.1))
    == Reading { sheet, skipped_row: false }
}

test "a row of totals doesn't count toward the 2 to 60 stops" {
  (stops, is_read) = each((0, false), (1, false), (2, true), (60, true), (61, false))
  expect refusal("Stop,X on,X off\n{"A,1,1\n".repeat(stops)}Total,{stops},{stops}")
    == (if is_read { "read" } else { "It needs a row for each of 2 to 60 stops." })
}

test "the marks in a row of totals aren't taken for the file's separator" {
  text = "Stop|X on|X off\nA|5|\nB||5\nTotal|||;x|\";\nx\"|\";\nx\"|\";\nx\"|;x"
  expect csv.guess_separator(text) == ';' and sheet_in(text).stops == ["A", "B"]
}

test "a column with no heading is empty if only the row of totals has anything in it" {
  expect sheet_in("Stop,X on, ,X off\nA,5, ,\nB,,,5\nTotal,5,0,5,10").trips
    == [Trip { ..trip_of("5/- -/5"), name: "X" }]
}

// The columns of totals.

test "columns of totals make no difference to a sheet, wherever they are and whatever they hold" (
  stops: List<(Drawn, u8)>,
  columns: List<(u8, u8, u8)>,
  contents: List<List<u8>>,
  has_totals_row: Bool,
  picks: (u8, u8),
) {
  sheet = sheet_from(stops, 3, "Z")
  var cells = cells_of(sheet)
  if has_totals_row { cells.push(["Total"] + cells[0][1..].map(_ => "7")) }

  // A spreadsheet's sums may be filled down past the line's end, or across a gap in it.
  cells.insert(1 + picks.0 % cells.size, cells[0].map(_ => ""))
  for (column, name, label) in columns {
    heading = "{totals_names[name % totals_names.size]} {labels[label % labels.size]}"
    texts = ["0", "1200"] + contents.map(name_from)
    insert_totals(edit cells, 1 + column % cells[0].size, heading, texts)
  }

  expect read_counts("Line", file_of(cells, picks.1))
    == Reading { sheet, skipped_row: has_totals_row, skipped_columns: not columns.is_empty() }
}

test "only Total and Totals are skipped, and only beside another trip and with no corrections" {
  (headings, names) = each(
    ("X on,X off,Subtotal on,Subtotal off", "X|Subtotal"),
    ("X on,X off,Grand Total on,Grand Total off", "X|Grand Total"),
    ("X on,X off,Total on on,Total on off", "X|Total on"),
    ("Total on,Total off,Totals on,Totals off", "Total|Totals"),
    ("Total on,Total off,,,Room on a tram,X on (corrected)", "Total"),
    ("X on,X off,Total on,Total off,X on (corrected),Totals on (corrected)", "X"),
    ("X on,X off,Total on,Total off,Total on on (corrected)", "X"),
    ("Total on,Total off,X on,X off,Total load (corrected)", "Total|X"),
    ("X on,X off,Total on (corrected),Total on,Total off", "X|Total"),
  )
  expect sheet_in("Stop,{headings}\nA,1\nB,,1").trips.map(trip => trip.name).join("|") == names
}

test "totals that are added to a download are told from its trips, even those of the same name" (
  names: (u8, u8, u8),
  is_left_out: Bool,
  added: (u8, u8),
) {
  choices = totals_names + other_names
  trips = [names.0, names.1, names.2].map(pick => Trip {
    ..trip_of("x 5/-=5 -/5"),
    name: choices[pick % choices.size].trim(),
    is_left_out,
  })

  sheet = Sheet("Line", ["A", "B", "C"], trips)
  var cells = cells_of(sheet)
  column = 1 + added.0 % 4 * (cells[0].size - 1) / 3
  for label in ["off", "on"] {
    insert_totals(edit cells, column, "{totals_names[added.1 % totals_names.size]} {label}", ["15"])
  }

  expect sheet_in(write_counts(sheet)) == sheet and sheet_in(file_of(cells, 0)) == sheet
}

test "columns of totals don't count toward the 60 trips" {
  (trips, answer) = each((60, "read"), (61, "It needs columns for 1 to 60 trips."))
  expect refusal("Stop{",X on,X off".repeat(trips)},Total on,Total off\nA,1\nB,,1") == answer
}

test "a refusal gives a column's number in the file, with the columns of totals" {
  expect refusal("Stop,Total on,Total off,X on,X off,\nA,1,0,1,0,7\nB,0,1,0,1")
    == "The row for A has “7” in column 6, which has no heading."
}
