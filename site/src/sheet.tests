import ./helpers { sheet_of, trip_of }

test "a new stop has no counts, and the others keep theirs" {
  var sheet = sheet_of(["5/-=5 -/5"])
  sheet.insert_stop(1)
  expect sheet.stops == ["A", "", "B"] and sheet.stop_name(1) == "Stop 2"
  expect sheet.trips[0].entries == trip_of("5/-=5 -/- -/5").entries
}

test "removing the last stop removes the head count on the way to it" {
  var sheet = sheet_of(["5/-=5 1/2=4 -/4"])
  sheet.remove_stop(2)
  expect sheet.trips[0].entries == trip_of("5/-=5 1/2").entries
}

test "a new trip doesn't take the name of another" {
  var sheet = Sheet.blank("Line", ["A", "B"])
  sheet.add_trip()
  sheet.remove_trip(0)
  sheet.add_trip()
  expect sheet.trips.map(trip => trip.name) == ["Trip 2", "Trip 3"]
}

test "a line needs two stops, and every trip has to call at each" {
  expect Sheet.blank("Line", ["A"]) fails Misfit.stop_count
  expect Sheet.blank("Line", List.filled(max_stops + 1, "A")) fails Misfit.stop_count
  expect Sheet("Line", ["A", "B"], []) fails Misfit.trip_count
  expect Sheet("Line", ["A", "B"], [trip_of("1/- 0/0 -/1")]) fails Misfit.ragged_trip
}

test "a saved sheet that has lost a stop isn't read" {
  saved = json.encode(sheet_of(["5/- 1/2 -/4"]))
  expect json.try_decode<Sheet>(saved) == sheet_of(["5/- 1/2 -/4"])
  expect json.try_decode<Sheet>(saved.replace(`"A",`, "")) is none
}
