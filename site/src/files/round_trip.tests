// A download opens again as the sheet that it was made from.
import csv
import ../helpers { Drawn, Few, SomePassed, trip_from, trip_of, with_passed }
import ../sheet { Capacity, Sheet }
import ../trip { Entry, Trip }
import ./cells { on_one_line }
import ./downloads { write_counts }
import ./file_helpers { name_from, pieces, sheet_in, totals_names }
import ./opening { read_counts }

// Whatever can be typed or pasted may be anywhere in a name, or be all of it.
const name_pieces: List<Str> = pieces + totals_names + [
  " ", "  ", "\u{a0}", "\u{feff}", "\u{b}", "\u{c}", "\u{2028}", "\u{0}", "+", "@", "x", "X", "İ",
  "on", " off", " head count", " load", "left out", "Room on a tram", "Stop", "Trip 1", "sep=",
]

type Name = List<u8> where it.size <= 4

// What a download has to keep of each trip.
fn without_names(sheet: Sheet) -> List<Trip> { sheet.trips.map(trip => Trip { ..trip, name: "" }) }

fn expect_to_read_back(names: [Text], kinds: [u8]) {
  trips = List.filled_by(names.size, at => Trip {
    ..trip_of(if kinds[at] % 2 == 0 { "x 5/-=5 x1/- -/{at}" } else { "{at}/- 2/1 -/- 0/4" }),
    name: names[at],
    is_left_out: kinds[at] % 4 < 2,
  })

  sheet = Sheet("Line", ["A", "B", "C", "D"], trips)
  reading = read_counts("Line", "\u{feff}{write_counts(sheet)}")
  expect without_names(reading.sheet) == without_names(sheet) and not reading.skipped_columns
}

// Whatever its counts, stops and settings are.

test "a file reads back as it was written" (stops: List<Drawn>, ons: Few?, offs: Few?) {
  trip = Trip { ..trip_from(stops[..min(stops.size, 50)], ons, offs), name: "=Sign on" }
  names = List.filled_by(trip.entries.size, stop => "-Café, \"{stop}\"; east")
  sheet = Sheet("Line", names, [trip, trip])
  expect sheet_in(write_counts(sheet)) == sheet
}

test "a file keeps all of a sheet but its name" (
  stops: List<Drawn>,
  offs: Few?,
  left_out: (Bool, Bool, Bool),
  capacity: Capacity,
) {
  trip = trip_from(stops[..min(stops.size, 50)], none, offs)
  trips = [left_out.0, left_out.1, left_out.2].map(is_left_out => Trip { ..trip, is_left_out })
  var sheet = Sheet("Line", List.filled(trip.entries.size, "A"), trips)
  sheet.capacity = capacity
  expect sheet_in(write_counts(sheet)) == sheet
}

test "each trip's stops read back, even if the trips have the same name" (
  stops: List<Drawn>,
  offs: Few?,
  passed: SomePassed,
  name: List<u8>,
  kinds: (u8, u8, u8),
) {
  whole = trip_from(stops[..min(stops.size, 50)], none, offs)
  part = with_passed(whole, passed)
  blank = Trip { name: "", entries: List.filled(part.entries.size, Entry {}) }
  trips = [kinds.0, kinds.1, kinds.2].map(kind => Trip {
    name: on_one_line(name_from(name)),
    entries: if kind % 2 == 0 { part.entries } else { blank.entries },
    is_left_out: kind % 3 == 0,
  })

  sheet = Sheet("Line", List.filled(part.entries.size, "A"), trips)
  expect sheet_in(write_counts(sheet)) == sheet
}

// Whatever its names are.

test "the marks in a file's names aren't taken for its separator" {
  sheet = Sheet("Line", ["1|x", "1|x"], [Trip { ..trip_of("5/- -/5"), name: "1||| x" }])
  expect sheet_in(write_counts(sheet)) == sheet
  expect sheet_in("Stop,\";\n;\nx on\",\";\n;\nx off\"\nA,5,\nB,,5").trips[0].name == "; ; x"
}

test "whatever a file's names are, each is one line, and its download opens again" (
  stop: List<u8>,
  trip: List<u8>,
) {
  var file = csv.Writer.for_people(',')
  file.write_row(["Stop", "{name_from(trip)} on", "{name_from(trip)} off", "Y on", "Y off"])
  for _ in 0..2 { file.write_row([name_from(stop), "1", "1", "1", "1"]) }
  sheet = sheet_in(file.take_text())
  for name in [sheet.stops[0], sheet.trips[0].name] {
    expect not name.has('\n') and not name.has('\r')
  }

  expect sheet_in(write_counts(sheet)) == sheet
}

test "whatever its trips are named, a download has the same counts, stops and trips left out" (
  names: (Name, Name, Name),
  kinds: (u8, u8, u8),
) {
  expect_to_read_back(
    [names.0, names.1, names.2].map(
      picks => picks.map(pick => name_pieces[pick % name_pieces.size]).join("")
    ),
    [kinds.0, kinds.1, kinds.2],
  )
}

test "a download reads back with any two pieces for a name" {
  set_time_limit(120s)
  first = name_pieces[each(0..name_pieces.size)]
  for second in name_pieces {
    name = "{first}{second}"
    expect_to_read_back([name, name, "Y", name], [0, 1, 2, 3])
  }
}

test "an apostrophe after a space isn't taken for the mark that keeps a cell from being a formula" {
  expect_to_read_back([" '\t", " '=1"], [0, 1])
}
