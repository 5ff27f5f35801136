import ./helpers { trip_of }
import ./trip { Flaw }

expect Service.of(trip_of("x 5/- x 0/0 -/5 x")) == Service { first: 1, last: 4, skipped: [2] }

test "choosing a trip's stops keeps its counts" {
  service = Service { first: 1, last: 3, skipped: [2] }
  expect service.given_to(trip_of("1/2 3/4=5 6/7 8/9 0/-")) == trip_of("x1/2 3/4=5 x6/7 8/9 x0/-")
}

test "a skipped stop that becomes the first or the last is served" {
  service = Service { first: 1, last: 3, skipped: [0, 1, 3] }
  expect service.given_to(trip_of("1/- x 0/0 x -/1")) == trip_of("x1/- -/- 0/0 -/- x-/1")
}

test "a choice is refused if it leaves under two stops, or a head count where none can be" {
  trip = trip_of("20/0 10/5 0/0=0 5/10 0/20")
  expect Service { first: each(1, 2), last: 1, skipped: [] }.given_to(trip) fails Flaw.too_few_stops
  expect Service { first: 0, last: 2, skipped: [] }.given_to(trip) fails Flaw.head_count_at_end(2)
  expect Service { first: 0, last: 1, skipped: [] }.given_to(trip) fails Flaw.head_count_unserved(2)
}
