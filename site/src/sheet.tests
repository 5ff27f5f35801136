import ./helpers { sheet_of, trip_of }

test "a new stop has no counts, and the others keep theirs" {
  var sheet = sheet_of(["5/-=5 -/5"])
  sheet.insert_stop(1)
  expect sheet.stops == ["A", "", "B"] and sheet.stop_name(1) == "Stop 2"
  expect sheet.trips[0].entries == trip_of("5/-=5 -/- -/5").entries
}

test "removing the last stop removes the head count on the way to it" {
  var sheet = sheet_of(["5/-=5 1/2=4 -/4"])
  sheet.remove_stop(2)
  expect sheet.trips[0].entries == trip_of("5/-=5 1/2").entries
}

test "a trip serves a new stop if it serves each stop next to it" {
  (trip, served) = each(
    ("x 9/0 0/9 x x", [false, false, true, false, false, false]),
    ("9/0 x 0/0 0/0 0/9", [true, false, false, true, true, true]),
  )
  for stop, is_served in served {
    var sheet = sheet_of([trip])
    sheet.insert_stop(stop)
    expect sheet.trips[0].entries[stop] == Entry { is_served }
  }
}

test "removing a trip's last stop takes the head count at its new last, even across a skipped stop" {
  var sheet = sheet_of(["5/-=5 1/2=4 x -/- x", "5/-=5 1/2=4 -/-=4 x -/4"])
  expect sheet.has_counts_at(3)
  sheet.remove_stop(3)
  expect sheet.trips == sheet_of(["5/-=5 1/2 x x", "5/-=5 1/2=4 -/-=4 -/4"]).trips
}

test "a new trip doesn't take the name of another" {
  var sheet = Sheet.blank("Line", ["A", "B"])
  sheet.add_trip()
  sheet.remove_trip(0)
  sheet.add_trip()
  expect sheet.trips.map(trip => trip.name) == ["Trip 2", "Trip 3"]
}

test "a sheet needs 2 to 60 stops and a trip, and each trip has an entry for every stop" {
  expect Sheet.blank("Line", ["A"]) fails Misfit.stop_count
  expect Sheet.blank("Line", List.filled(max_stops + 1, "A")) fails Misfit.stop_count
  expect Sheet("Line", ["A", "B"], []) fails Misfit.trip_count
  expect Sheet("Line", ["A", "B"], [trip_of("1/- 0/0 -/1")]) fails Misfit.ragged_trip
}

test "a saved sheet that has lost a stop isn't read" {
  saved = json.encode(sheet_of(["5/- 1/2 -/4"]))
  expect json.try_decode<Sheet>(saved) == sheet_of(["5/- 1/2 -/4"])
  expect json.try_decode<Sheet>(saved.replace(`"A",`, "")) is none
}
