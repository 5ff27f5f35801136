import ../helpers { Drawn, Few, sheet_of, trip_from }
import ../joins { Joins }
import ../journeys { pool }
import ../trip { Entry }

test "a file has the counts as they were typed, and the corrections beside them" {
  expect write_counts(sheet_of(["5/-=7 0/2 -/-"])).lines() == [
    "Stop,T1 on,T1 off,T1 head count,T1 on (corrected),T1 off (corrected),T1 load (corrected)",
    "A,5,,7,7,0,7",
    "B,0,2,,0,2,5",
    "C,,,,,,",
  ]
}

test "a file has every correction, with a blank only where nobody got on or off" (
  stops: List<Drawn>,
  ons: Few?,
  offs: Few?,
) {
  trip = trip_from(stops[..min(stops.size, 50)], ons, offs)
  rows = write_counts(Sheet("Line", List.filled(trip.entries.size, "A"), [trip])).lines()[1..]
  var load = 0
  for stop, call in repair(trip).calls {
    load += Int(call.boardings) - call.exits
    is_empty_from_here = trip.entries[stop..].all(entry => entry == Entry {})
    expect if is_empty_from_here {
      rows[stop] == "A,,,,,," and call.boardings == 0 and call.exits == 0
    } else {
      rows[stop].ends_with(",{call.boardings},{call.exits},{load}")
    }
  }
}

test "a trip that's left out and a tram's own room each get a column" {
  var sheet = sheet_of(["5/- -/5"])
  sheet.set_left_out(0, true)
  sheet.capacity = 80
  lines = write_counts(sheet).lines()
  expect lines[0].ends_with(",T1 load (corrected),T1 left out,Room on a tram")
  expect lines[1..] == ["A,5,,,5,0,5,yes,80", "B,,5,,0,5,0,,"]
}

test "only a trip that needs one gets a column of the stops that it doesn't serve" {
  lines = write_counts(sheet_of(["x2/- 5/- x -/5 x-/0", "1/- 0/0 0/0 0/0 -/1"])).lines()
  expect lines[0].contains(",T1 load (corrected),T1 not served,T2 on,")
  expect lines[0].ends_with(",T2 load (corrected)")
  expect lines[1..] == [
    "A,2,,,0,0,,yes,1,,,1,0,1",
    "B,5,,,5,0,5,,0,0,,0,0,1",
    "C,,,,0,0,5,yes,0,0,,0,0,1",
    "D,,5,,0,5,0,,0,0,,0,0,1",
    "E,,0,,0,0,,yes,,1,,0,1,0",
  ]
}

test "the journeys are listed by where they start" {
  sheet = sheet_of(["10/- 3/4 5/3 -/11"])
  expect write_journeys(sheet, PlaceJourneys(pool(sheet.trips.map(repair), 4), Joins(4))).lines()
    == ["From,To,Estimated riders", "A,B,4", "A,C,2", "A,D,4", "B,C,1", "B,D,2", "C,D,5"]
}
