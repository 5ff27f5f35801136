import ./helpers { trip_of }

test "the load is the boardings so far less the exits so far" {
  calls = trip_of("5/- 3/2 -/7").calls()
  expect [arriving(calls, 0), arriving(calls, 1), arriving(calls, 2)] == [0, 5, 6]
  expect leaving(calls, 2) == -1
}

test "a trip is complete once it has exits at the last stop, even if nobody got off" {
  expect trip_of("5/- -/5 -/0").is_complete()
  expect not trip_of("5/- -/5 -/-").is_complete()
  expect not trip_of("5/- -/5 0/-").is_complete()
}

expect trip_of("-/- -/- -/-").stops_counted() == 0
expect trip_of("-/- -/-=4 -/-").stops_counted() == 2

test "every count reads as itself, and nothing else is a count" {
  for count in 0..=max_count {
    expect read_count("{count}") == count and read_count(" {count} ") == count
  }

  for text in ["", " ", "-1", "1000", "1.5", "1 2", "1,000", "x"] {
    expect read_count(text) is none
  }
}
