// Splits a file's text into rows of cells.
import csv
import ./unreadable { Unreadable }

// The rows that have nothing in them are dropped.
pub fn split_into_cells(text: Str, separator: csv.Separator) -> List<List<Text>> {
  rows = csv.rows(csv.repair(text, separator), separator) catch problem {
    fail Unreadable { reason: "It isn't a CSV file ({problem})." }
  }

  rows
    .map(row => row.map(cell => on_one_line(csv.unescape_formula(cell))))
    .filter(row => row.any(cell => not cell.is_empty()))
}

// A name may be wrapped in its spreadsheet cell, but the page's fields have one line.
pub fn on_one_line(cell: Str) -> Text {
  cell.replace("\r\n", " ").replace("\r", " ").replace("\n", " ").trim()
}

// The first thing that's written in a column, if the file has it.
pub fn value_under(column: Size?, rows: [List<Text>]) -> Text? {
  at = try column
  (try rows.first_where(row => at < row.size and not row[at].is_empty()))[at]
}
