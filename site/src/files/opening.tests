import csv
import ../helpers { Drawn, Few, SomePassed, sheet_of, trip_from, trip_of, with_passed }
import ../trip { Entry }
import ./cells { on_one_line }
import ./downloads { write_counts }

fn sheet_in(text: Str) -> Sheet { read_counts("Line", text).sheet }

fn refusal(text: Str) -> Text {
  _ = sheet_in(text) catch problem { return problem.reason }
  "read"
}

test "a file reads back as it was written" (stops: List<Drawn>, ons: Few?, offs: Few?) {
  trip = Trip { ..trip_from(stops[..min(stops.size, 50)], ons, offs), name: "=Sign on" }
  names = List.filled_by(trip.entries.size, stop => "-Café, \"{stop}\"; east")
  sheet = Sheet("Line", names, [trip, trip])
  expect sheet_in(write_counts(sheet)) == sheet
}

test "a file keeps all of a sheet but its name" (
  stops: List<Drawn>,
  offs: Few?,
  left_out: (Bool, Bool, Bool),
  capacity: Capacity,
) {
  trip = trip_from(stops[..min(stops.size, 50)], none, offs)
  trips = [left_out.0, left_out.1, left_out.2].map(is_set_aside => Trip { ..trip, is_set_aside })
  var sheet = Sheet("Line", List.filled(trip.entries.size, "A"), trips)
  sheet.capacity = capacity
  expect sheet_in(write_counts(sheet)) == sheet
}

test "a file may have semicolons, capitals, short rows and its own order" {
  sheet = sheet_in("\u{feff}Stop;Early OFF;Early On\r\nA;; 5\r\n;;\r\nB;5\r\n")
  expect sheet.stops == ["A", "B"]
  expect sheet.trips == [Trip { ..trip_of("5/- -/5"), name: "Early" }]
}

test "a file that can't be read is refused with the reason" {
  expect refusal("") == "It's empty."
  expect refusal("Stop,X on,X off\nA,1,0") == "It needs a row for each of 2 to 60 stops."
  expect refusal("Stop\nA\nB") == "It needs columns for 1 to 60 trips."
  expect refusal("Stop,Riders\nA,1\nB,2").starts_with("The heading “Riders” should be")
  expect refusal("Stop,X on\nA,1\nB,2") == "X needs an “on” and an “off” column, side by side."
  expect refusal("Stop,X on,X off\nA,1,0,7\nB,0,1").starts_with("The row for A has more cells")
  expect refusal("Stop,X on,X off\nA,1,0\nB,0,-1")
    == "“-1”, under “X off” at B, isn't a whole number from 0 to 999."
  expect refusal("Stop,X on,X off,X head count\nA,1,0,\nB,0,1,3").starts_with("X has a head count")
  expect refusal("Stop,X on,X off,X left out\nA,1,0,maybe\nB,0,1").starts_with("“maybe”, under")
  expect refusal("Stop,X on,X off,Y left out\nA,1,0,yes\nB,0,1").starts_with("The heading “Y left")
  expect refusal("Stop,X on,X off,Room on a tram\nA,1,0,0\nB,0,1").starts_with("“0”, under “Room")
}

test "no text makes the reader panic" (text: Text) {
  _ = refusal(text)
  _ = refusal("Stop,X on,X off\n{text}")
}

test "a name that was wrapped in its spreadsheet cell is read as one line" {
  sheet = sheet_in("Stop,\"X;\nearly on\",\"X;\nearly off\"\n\"Old\nQuay\",5,\nB,,5")
  expect sheet.stops == ["Old Quay", "B"] and sheet.trips[0].name == "X; early"
}

test "the marks in a file's names aren't taken for its separator" {
  sheet = Sheet("Line", ["1|x", "1|x"], [Trip { ..trip_of("5/- -/5"), name: "1||| x" }])
  expect sheet_in(write_counts(sheet)) == sheet
  expect sheet_in("Stop,\";\n;\nx on\",\";\n;\nx off\"\nA,5,\nB,,5").trips[0].name == "; ; x"
}

// The pieces that mean something to a spreadsheet, to CSV or to the headings.
const pieces: List<Str> = [
  ";", "|", "\t", ",", "\"", "'", "=", "-", "1", " ", "\n", "\r", "é", " on", " left out",
  "(corrected)", " not served",
]

fn name_from(picks: [u8]) -> Text { "{picks.map(pick => pieces[pick % pieces.size]).join("")}x" }

test "whatever a file's names are, each is one line, and its download opens again" (
  stop: List<u8>,
  trip: List<u8>,
) {
  var file = csv.Writer.for_people(',')
  file.write_row(["Stop", "{name_from(trip)} on", "{name_from(trip)} off", "Y on", "Y off"])
  for _ in 0..2 { file.write_row([name_from(stop), "1", "1", "1", "1"]) }
  sheet = sheet_in(file.take_text())
  for name in [sheet.stops[0], sheet.trips[0].name] {
    expect not name.has('\n') and not name.has('\r')
  }

  expect sheet_in(write_counts(sheet)) == sheet
}

test "a row of totals doesn't count toward the 2 to 60 stops" {
  (stops, is_read) = each((0, false), (1, false), (2, true), (60, true), (61, false))
  expect refusal("Stop,X on,X off\n{"A,1,1\n".repeat(stops)}Total,{stops},{stops}")
    == (if is_read { "read" } else { "It needs a row for each of 2 to 60 stops." })
}

test "the marks in a row of totals aren't taken for the file's separator" {
  text = "Stop|X on|X off\nA|5|\nB||5\nTotal|||;x|\";\nx\"|\";\nx\"|\";\nx\"|;x"
  expect csv.guess_separator(text) == ';' and sheet_in(text).stops == ["A", "B"]
}

// Names that a row of totals has, and names that only come close.
const totals_names: List<Str> = ["Total", "Totals", "TOTAL", "totals", " tOtAlS "]
const other_names: List<Str> = ["A", "Total Garage", "Subtotal", "Totalss", "Tota"]

// A sheet with every kind of column, and with stops along the way that are named like a total.
fn sheet_from(stops: [(Drawn, u8)], offs: Few?, last_name: Str) -> Sheet {
  along = stops[..min(stops.size, 59)]
  trip = trip_from(along.map(stop => stop.0), none, offs)
  choices = totals_names + other_names
  var names = along.map(stop => "{choices[stop.1 % choices.size].trim()}")
  if names.is_empty() { names.push("A") }
  names.push(last_name.trim())
  var sheet = Sheet("Line", names, [trip, Trip { ..trip, is_set_aside: true }])
  sheet.capacity = 80
  sheet
}

fn cells_of(sheet: Sheet) -> List<List<Text>> { csv.rows(write_counts(sheet), ',') }

// The cells as a spreadsheet might save them.
fn file_of(cells: [List<Text>], separator_pick: u8) -> Text {
  separators: List<csv.Separator> = [',', ';', '\t', '|']
  var file = csv.Writer.for_programs(separators[separator_pick % separators.size])
  for row in cells { file.write_row(row) }
  file.take_text()
}

test "a row of totals makes no difference to a sheet, whatever it holds" (
  stops: List<(Drawn, u8)>,
  offs: Few?,
  picks: (u8, u8, u8),
  totals: List<List<u8>>,
  empty_rows: Few,
) {
  last_names = totals_names + other_names
  sheet = sheet_from(stops, offs, last_names[picks.0 % last_names.size])
  var cells = cells_of(sheet)
  cells.push(["{totals_names[picks.1 % totals_names.size]}"] + totals.map(name_from))
  for _ in 0..empty_rows { cells.push(["", " "]) }
  expect read_counts("Line", file_of(cells, picks.2)) == Reading { sheet, skipped_row: true }
}

test "with no row of totals, every row is a stop" (
  stops: List<(Drawn, u8)>,
  offs: Few?,
  picks: (u8, u8),
) {
  sheet = sheet_from(stops, offs, other_names[picks.0 % other_names.size])
  expect read_counts("Line", file_of(cells_of(sheet), picks.1))
    == Reading { sheet, skipped_row: false }
}

test "a column with no heading is empty if only the row of totals has anything in it" {
  expect sheet_in("Stop,X on, ,X off\nA,5, ,\nB,,,5\nTotal,5,0,5,10").trips
    == [Trip { ..trip_of("5/- -/5"), name: "X" }]
}

test "the first column has the stops, even with no heading and no names" {
  expect sheet_in(",X on,X off\n,5,\n,,5").stops == ["", ""]
}

test "a cell that's past the last heading is refused by its column too" {
  expect refusal("Stop,X on,X off\nA,1,0\nB,0,1,,7")
    == "The row for B has more cells than there are headings, with “7” in column 5."
}

// Each gap is a place after the first column, and they may be side by side.
fn with_empty_columns(cells: [List<Text>], gaps: [u8]) -> List<List<Text>> {
  var widened = cells.list()
  for gap in gaps {
    for edit row in widened { row.insert(1 + gap % row.size, "") }
  }

  widened
}

test "empty columns make no difference to a sheet, wherever they are" (
  stops: List<(Drawn, u8)>,
  offs: Few?,
  gaps: List<u8>,
  has_totals: Bool,
  separator_pick: u8,
) {
  sheet = sheet_from(stops, offs, "Z")
  var cells = with_empty_columns(cells_of(sheet), gaps)
  if has_totals { cells.push(["Total"] + cells[0].map(_ => "7")) }
  expect sheet_in(file_of(cells, separator_pick)) == sheet
}

test "anything in a stop's row that has no heading is refused by its column, and never dropped" (
  stops: List<(Drawn, u8)>,
  gaps: List<u8>,
  picks: (u8, u8, u8),
  count: Few,
) {
  var cells = with_empty_columns(cells_of(sheet_from(stops, none, "Z")), gaps + [picks.0])
  (line, place) = (1 + picks.1 % (cells.size - 1), 1 + picks.0 % (cells[0].size - 1))
  cells[line][place] = "{count}"

  // A row of headings may stop short of its last empty cells.
  if count % 2 == 0 {
    while cells[0].last() == "" { _ = cells[0].pop() }
  }

  reason = refusal(file_of(cells, picks.2))
  expect reason.starts_with("The row for {cells[line][0]} has")
  expect [",", "."].any(mark => reason.contains("“{count}” in column {place + 1}{mark}"))
}

test "each trip's stops read back, even if the trips have the same name" (
  stops: List<Drawn>,
  offs: Few?,
  passed: SomePassed,
  name: List<u8>,
  kinds: (u8, u8, u8),
) {
  whole = trip_from(stops[..min(stops.size, 50)], none, offs)
  part = with_passed(whole, passed)
  blank = Trip { name: "", entries: List.filled(part.entries.size, Entry {}) }
  trips = [kinds.0, kinds.1, kinds.2].map(kind => Trip {
    name: on_one_line(name_from(name)),
    entries: if kind % 2 == 0 { part.entries } else { blank.entries },
    is_set_aside: kind % 3 == 0,
  })

  sheet = Sheet("Line", List.filled(part.entries.size, "A"), trips)
  expect sheet_in(write_counts(sheet)) == sheet
}

test "the stops that aren't served may be anywhere among a trip's columns, in capitals or not" {
  text = each(
    "Stop,Early on,Early off,EARLY NOT SERVED\nA,,,Yes\nB,5\nC,,5",
    "Stop,Early on,Early Not Served,Early off\nA,, YES \nB,5\nC,,,5",
    "Stop,Early not served,Early on,Early off\nA,yes\nB,,5\nC,,,5\nTotal,1,5,5",
  )
  expect sheet_in(text).trips == [Trip { ..trip_of("x 5/- -/5"), name: "Early" }]
}

test "a file whose stops break a rule is refused, and the trip is named" {
  header = "Stop,X on,X off,X head count,X not served"
  answer = each("maybe", "no", "1")
  expect refusal("{header}\nA,1\nB,,,,{answer}\nC,,1")
    == "“{answer}”, under “X not served” at B, isn't “yes” or a blank."
  expect refusal("{header}\nA,1\nB,,,,yes") == "X serves fewer than two stops."
  expect refusal("{header}\nA,,,,yes\nB,,,,yes") == "X serves fewer than two stops."
  expect refusal("{header}\nA,1\nB,,,0,yes\nC,,1")
    == "X has a head count at B, which it doesn't serve."
  expect refusal("{header}\nA,1\nB,,1,0\nC,,,,yes") == "X has a head count at its last stop, B."
  for more in ["X not served", "Y on,Y off,X not served"] {
    expect refusal("{header},{more}\nA,1\nB,,1")
      == "X can have one “not served” column, which goes beside its counts."
  }
}

const labels: List<Str> = ["on", "OFF", "head count", "Not Served", "left out"]

// Puts in a column of totals, whose cells are the `texts` in turn.
fn insert_totals(edit cells: List<List<Text>>, place: Size, heading: Str, texts: [Text]) {
  for line, _ in copy cells {
    cells[line].insert(place, if line == 0 { heading } else { texts[line % texts.size] })
  }
}

test "columns of totals make no difference to a sheet, wherever they are and whatever they hold" (
  stops: List<(Drawn, u8)>,
  columns: List<(u8, u8, u8)>,
  contents: List<List<u8>>,
  has_totals_row: Bool,
  picks: (u8, u8),
) {
  sheet = sheet_from(stops, 3, "Z")
  var cells = cells_of(sheet)
  if has_totals_row { cells.push(["Total"] + cells[0][1..].map(_ => "7")) }

  // A spreadsheet's sums may be filled down past the line's end, or across a gap in it.
  cells.insert(1 + picks.0 % cells.size, cells[0].map(_ => ""))
  for (place, name, label) in columns {
    heading = "{totals_names[name % totals_names.size]} {labels[label % labels.size]}"
    texts = ["0", "1200"] + contents.map(name_from)
    insert_totals(edit cells, 1 + place % cells[0].size, heading, texts)
  }

  expect read_counts("Line", file_of(cells, picks.1))
    == Reading { sheet, skipped_row: has_totals_row, skipped_columns: not columns.is_empty() }
}

test "totals that are added to a download are told from its trips, even those of the same name" (
  names: (u8, u8, u8),
  is_set_aside: Bool,
  added: (u8, u8),
) {
  choices = totals_names + other_names
  trips = [names.0, names.1, names.2].map(pick => Trip {
    ..trip_of("x 5/-=5 -/5"),
    name: choices[pick % choices.size].trim(),
    is_set_aside,
  })

  sheet = Sheet("Line", ["A", "B", "C"], trips)
  var cells = cells_of(sheet)
  place = 1 + added.0 % 4 * (cells[0].size - 1) / 3
  for label in ["off", "on"] {
    insert_totals(edit cells, place, "{totals_names[added.1 % totals_names.size]} {label}", ["15"])
  }

  expect sheet_in(write_counts(sheet)) == sheet and sheet_in(file_of(cells, 0)) == sheet
}

test "only Total and Totals are skipped, and only beside another trip and with no corrections" {
  (headings, names) = each(
    ("X on,X off,Subtotal on,Subtotal off", "X|Subtotal"),
    ("X on,X off,Grand Total on,Grand Total off", "X|Grand Total"),
    ("X on,X off,Total on on,Total on off", "X|Total on"),
    ("Total on,Total off,Totals on,Totals off", "Total|Totals"),
    ("Total on,Total off,,,Room on a tram,X on (corrected)", "Total"),
    ("X on,X off,Total on,Total off,X on (corrected),Totals on (corrected)", "X"),
    ("X on,X off,Total on,Total off,Total on on (corrected)", "X"),
    ("Total on,Total off,X on,X off,Total load (corrected)", "Total|X"),
    ("X on,X off,Total on (corrected),Total on,Total off", "X|Total"),
  )
  expect sheet_in("Stop,{headings}\nA,1\nB,,1").trips.map(trip => trip.name).join("|") == names
}

test "columns of totals don't count toward the 60 trips" {
  (trips, answer) = each((60, "read"), (61, "It needs columns for 1 to 60 trips."))
  expect refusal("Stop{",X on,X off".repeat(trips)},Total on,Total off\nA,1\nB,,1") == answer
}

test "a refusal gives a column's number in the file, with the columns of totals" {
  expect refusal("Stop,Total on,Total off,X on,X off,\nA,1,0,1,0,7\nB,0,1,0,1")
    == "The row for A has “7” in column 6, which has no heading."
}

// Whatever can be typed or pasted may be anywhere in a name, or be all of it.
const name_pieces: List<Str> = pieces + totals_names + [
  " ", "  ", "\u{a0}", "\u{feff}", "\u{b}", "\u{c}", "\u{2028}", "\u{0}", "+", "@", "x", "X", "İ",
  "on", " off", " head count", " load", "left out", "Room on a tram", "Stop", "Trip 1", "sep=",
]

type Name = List<u8> where it.size <= 4

// What a download has to keep of each trip.
fn without_names(sheet: Sheet) -> List<Trip> { sheet.trips.map(trip => Trip { ..trip, name: "" }) }

fn expect_to_read_back(names: [Text], kinds: [u8]) {
  trips = List.filled_by(names.size, at => Trip {
    ..trip_of(if kinds[at] % 2 == 0 { "x 5/-=5 x1/- -/{at}" } else { "{at}/- 2/1 -/- 0/4" }),
    name: names[at],
    is_set_aside: kinds[at] % 4 < 2,
  })

  sheet = Sheet("Line", ["A", "B", "C", "D"], trips)
  reading = read_counts("Line", "\u{feff}{write_counts(sheet)}")
  expect without_names(reading.sheet) == without_names(sheet) and not reading.skipped_columns
}

test "whatever its trips are named, a download has the same counts, stops and trips left out" (
  names: (Name, Name, Name),
  kinds: (u8, u8, u8),
) {
  expect_to_read_back(
    [names.0, names.1, names.2].map(
      picks => picks.map(pick => name_pieces[pick % name_pieces.size]).join("")
    ),
    [kinds.0, kinds.1, kinds.2],
  )
}

test "a download reads back with any two pieces for a name" {
  set_time_limit(120s)
  first = name_pieces[each(0..name_pieces.size)]
  for second in name_pieces {
    name = "{first}{second}"
    expect_to_read_back([name, name, "Y", name], [0, 1, 2, 3])
  }
}

test "an apostrophe after a space isn't taken for the mark that keeps a cell from being a formula" {
  expect_to_read_back([" '\t", " '=1"], [0, 1])
}
