import csv
import ../helpers { Drawn, Few, trip_from }
import ../sheet { Sheet }
import ../trip { Trip }
import ./downloads { write_counts }
import ./opening { read_counts }

// The pieces that mean something to a spreadsheet, to CSV or to the headings.
pub const pieces: List<Str> = [
  ";", "|", "\t", ",", "\"", "'", "=", "-", "1", " ", "\n", "\r", "é", " on", " left out",
  "(corrected)", " not served",
]

// Names that a row of totals has, and names that only come close.
pub const totals_names: List<Str> = ["Total", "Totals", "TOTAL", "totals", " tOtAlS "]
pub const other_names: List<Str> = ["A", "Total Garage", "Subtotal", "Totalss", "Tota"]

pub fn name_from(picks: [u8]) -> Text {
  "{picks.map(pick => pieces[pick % pieces.size]).join("")}x"
}

// A sheet with every kind of column, and with stops along the way that are named like a total.
pub fn sheet_from(stops: [(Drawn, u8)], offs: Few?, last_name: Str) -> Sheet {
  along = stops[..min(stops.size, 59)]
  trip = trip_from(along.map(stop => stop.0), none, offs)
  choices = totals_names + other_names
  var names = along.map(stop => "{choices[stop.1 % choices.size].trim()}")
  if names.is_empty() { names.push("A") }
  names.push(last_name.trim())
  var sheet = Sheet("Line", names, [trip, Trip { ..trip, is_left_out: true }])
  sheet.capacity = 80
  sheet
}

pub fn cells_of(sheet: Sheet) -> List<List<Text>> { csv.rows(write_counts(sheet), ',') }

// The cells as a spreadsheet might save them.
pub fn file_of(cells: [List<Text>], separator_pick: u8) -> Text {
  separators: List<csv.Separator> = [',', ';', '\t', '|']
  var file = csv.Writer.for_programs(separators[separator_pick % separators.size])
  for row in cells { file.write_row(row) }
  file.take_text()
}

pub fn sheet_in(text: Str) -> Sheet { read_counts("Line", text).sheet }

pub fn refusal(text: Str) -> Text {
  _ = sheet_in(text) catch problem { return problem.reason }
  "read"
}
