import ../helpers { Drawn, Few, trip_of }
import ./file_helpers { cells_of, file_of, refusal, sheet_from, sheet_in }

// Each gap comes somewhere after the first column, and they may be side by side.
fn with_empty_columns(cells: [List<Text>], gaps: [u8]) -> List<List<Text>> {
  var widened = cells.list()
  for gap in gaps {
    for edit row in widened { row.insert(1 + gap % row.size, "") }
  }

  widened
}

// What opens.

test "a file may have semicolons, capitals, short rows and its own order" {
  sheet = sheet_in("\u{feff}Stop;Early OFF;Early On\r\nA;; 5\r\n;;\r\nB;5\r\n")
  expect sheet.stops == ["A", "B"]
  expect sheet.trips == [Trip { ..trip_of("5/- -/5"), name: "Early" }]
}

test "the first column has the stops, even with no heading and no names" {
  expect sheet_in(",X on,X off\n,5,\n,,5").stops == ["", ""]
}

test "a name that was wrapped in its spreadsheet cell is read as one line" {
  sheet = sheet_in("Stop,\"X;\nearly on\",\"X;\nearly off\"\n\"Old\nQuay\",5,\nB,,5")
  expect sheet.stops == ["Old Quay", "B"] and sheet.trips[0].name == "X; early"
}

test "the stops that aren't served may be anywhere among a trip's columns, in capitals or not" {
  text = each(
    "Stop,Early on,Early off,EARLY NOT SERVED\nA,,,Yes\nB,5\nC,,5",
    "Stop,Early on,Early Not Served,Early off\nA,, YES \nB,5\nC,,,5",
    "Stop,Early not served,Early on,Early off\nA,yes\nB,,5\nC,,,5\nTotal,1,5,5",
  )
  expect sheet_in(text).trips == [Trip { ..trip_of("x 5/- -/5"), name: "Early" }]
}

test "empty columns make no difference to a sheet, wherever they are" (
  stops: List<(Drawn, u8)>,
  offs: Few?,
  gaps: List<u8>,
  has_totals: Bool,
  separator_pick: u8,
) {
  sheet = sheet_from(stops, offs, "Z")
  var cells = with_empty_columns(cells_of(sheet), gaps)
  if has_totals { cells.push(["Total"] + cells[0].map(_ => "7")) }
  expect sheet_in(file_of(cells, separator_pick)) == sheet
}

// What's refused.

test "a file that can't be read is refused with the reason" {
  expect refusal("") == "It's empty."
  expect refusal("Stop,X on,X off\nA,1,0") == "It needs a row for each of 2 to 60 stops."
  expect refusal("Stop\nA\nB") == "It needs columns for 1 to 60 trips."
  expect refusal("Stop,Riders\nA,1\nB,2").starts_with("The heading “Riders” should be")
  expect refusal("Stop,X on\nA,1\nB,2") == "X needs an “on” and an “off” column, side by side."
  expect refusal("Stop,X on,X off\nA,1,0,7\nB,0,1").starts_with("The row for A has more cells")
  expect refusal("Stop,X on,X off\nA,1,0\nB,0,-1")
    == "“-1”, under “X off” at B, isn't a whole number from 0 to 999."
  expect refusal("Stop,X on,X off,X head count\nA,1,0,\nB,0,1,3").starts_with("X has a head count")
  expect refusal("Stop,X on,X off,X left out\nA,1,0,maybe\nB,0,1").starts_with("“maybe”, under")
  expect refusal("Stop,X on,X off,Y left out\nA,1,0,yes\nB,0,1").starts_with("The heading “Y left")
  expect refusal("Stop,X on,X off,Room on a tram\nA,1,0,0\nB,0,1").starts_with("“0”, under “Room")
}

test "a file whose stops break a rule is refused, and the trip is named" {
  header = "Stop,X on,X off,X head count,X not served"
  answer = each("maybe", "no", "1")
  expect refusal("{header}\nA,1\nB,,,,{answer}\nC,,1")
    == "“{answer}”, under “X not served” at B, isn't “yes” or a blank."
  expect refusal("{header}\nA,1\nB,,,,yes") == "X serves fewer than two stops."
  expect refusal("{header}\nA,,,,yes\nB,,,,yes") == "X serves fewer than two stops."
  expect refusal("{header}\nA,1\nB,,,0,yes\nC,,1")
    == "X has a head count at B, which it doesn't serve."
  expect refusal("{header}\nA,1\nB,,1,0\nC,,,,yes") == "X has a head count at its last stop, B."
  for more in ["X not served", "Y on,Y off,X not served"] {
    expect refusal("{header},{more}\nA,1\nB,,1")
      == "X can have one “not served” column, which goes beside its counts."
  }
}

test "a cell that's past the last heading is refused by its column too" {
  expect refusal("Stop,X on,X off\nA,1,0\nB,0,1,,7")
    == "The row for B has more cells than there are headings, with “7” in column 5."
}

test "anything in a stop's row that has no heading is refused by its column, and never dropped" (
  stops: List<(Drawn, u8)>,
  gaps: List<u8>,
  picks: (u8, u8, u8),
  count: Few,
) {
  var cells = with_empty_columns(cells_of(sheet_from(stops, none, "Z")), gaps + [picks.0])
  (line, column) = (1 + picks.1 % (cells.size - 1), 1 + picks.0 % (cells[0].size - 1))
  cells[line][column] = "{count}"

  // A row of headings may stop short of its last empty cells.
  if count % 2 == 0 {
    while cells[0].last() == "" { _ = cells[0].pop() }
  }

  reason = refusal(file_of(cells, picks.2))
  expect reason.starts_with("The row for {cells[line][0]} has")
  expect [",", "."].any(mark => reason.contains("“{count}” in column {column + 1}{mark}"))
}

test "no text makes the reader panic" (text: Text) {
  _ = refusal(text)
  _ = refusal("Stop,X on,X off\n{text}")
}
