import ./helpers { trip_of }

fn problems_of(text: Str) -> List<Problem?> {
  trip = trip_of(text)
  List.filled_by(trip.entries.size, stop => problem_at(trip, stop))
}

test "a trip that balances has no problems" {
  expect problems_of("5/- 3/2=6 -/6") == [none, none, none]
}

test "nobody can get off where they got on, even if the load stays above zero" {
  expect problems_of("2/- 9/3 -/8") == [none, :too_many_exits(3, 2), none]
  expect problems_of("4/1 -/3") == [:too_many_exits(1, 0), none]
}

test "a load stays lit for as long as it's below zero" {
  expect problems_of("2/- 0/5 4/0 -/1") == [none, :too_many_exits(5, 2), :below_zero(-3), none]
}

test "a load has to match a head count" {
  expect problems_of("5/-=7 -/5") == [:misses_head_count(5, 7), :left_aboard(2)]
}

test "after a head count, the load goes on from it" {
  expect problems_of("5/-=7 -/7") == [:misses_head_count(5, 7), none]
  expect problems_of("120/-=12 0/30 -/-")[1] == :too_many_exits(30, 12)
}

test "only a complete trip has to end empty" {
  expect problems_of("5/- 0/1 -/2") == [none, none, :left_aboard(2)]
  expect problems_of("5/- 0/1 -/-") == [none, none, none]
}

test "a trip has to end empty at its own last stop" {
  expect problems_of("x 5/- -/3 x") == [none, none, :left_aboard(2), none]
}

test "a count at a stop that isn't served is kept out of the load, and is a problem unless it's 0" {
  text = "5/- x6/0 x0/9 -/5"
  expect problems_of(text) == [none, none, none, none]
  expect trip_of(text).entries
      .flat_map(entry => Measure.all.filter_map(it => stray_count(entry, it)))
    == [:not_served(:boardings, 6), :not_served(:exits, 9)]
}
