import ./helpers { trip_of }

test "the load is the boardings so far less the exits so far" {
  calls = trip_of("5/- 3/2 -/7").calls()
  expect [arriving(calls, 0), arriving(calls, 1), arriving(calls, 2)] == [0, 5, 6]
  expect leaving(calls, 2) == -1
}

test "a trip is complete once it has exits at the last stop, even if nobody got off" {
  expect trip_of("5/- -/5 -/0").is_complete()
  expect not trip_of("5/- -/5 -/-").is_complete()
  expect not trip_of("5/- -/5 0/-").is_complete()
}

test "a trip that turns back early is complete by its own last stop" {
  expect trip_of("12/0 6/4 0/14 x x").is_complete()
  expect not trip_of("12/0 6/4 0/- x x-/14").is_complete()
}

test "a saved trip serves every stop unless it says otherwise, and isn't read if it breaks a rule" {
  saved =
    `{"name":"Test","entries":[{"boardings":5,"head_count":5},{},{"exits":5}],"is_set_aside":false}`
  expect json.try_decode<Trip>(saved) == trip_of("5/-=5 -/- -/5")
  expect json.encode(trip_of("5/-=5 -/- -/5")) == saved
  unserved = `{"is_served":false}`
  expect json.try_decode<Trip>(saved.replace(`{}`, unserved)) == trip_of("5/-=5 x -/5")
  for entries in [`{},?,?`, `{},{"head_count":0},?`, `{},{"head_count":0,"is_served":false},{}`] {
    expect json.try_decode<Trip>("\{\"name\":\"\",\"entries\":[{entries.replace("?", unserved)}]}")
      is none
  }
}

test "a trip that's left out is saved as older versions saved it" {
  saved = `{"name":"Test","entries":[{"boardings":5},{"exits":5}],"is_set_aside":true}`
  trip = Trip { ..trip_of("5/- -/5"), is_left_out: true }
  expect json.try_decode<Trip>(saved) == trip and json.encode(trip) == saved
}

expect trip_of("-/- -/- -/-").stops_counted() == 0
expect trip_of("-/- -/-=4 -/-").stops_counted() == 2

test "every count reads as itself, and nothing else is a count" {
  for count in 0..=max_count {
    expect read_count("{count}") == count and read_count(" {count} ") == count
  }

  for text in ["", " ", "-1", "1000", "1.5", "1 2", "1,000", "x"] {
    expect read_count(text) is none
  }
}
