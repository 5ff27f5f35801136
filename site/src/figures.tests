import ./helpers { trip_of }
import ./repair { repair }

// The least and the most that may ride from the first stop to each later one.
fn from_first_stop(trips: [Str]) -> List<(Size, Size)> {
  repairs = trips.map(trip => repair(trip_of(trip)))
  figures_from(repairs, 0, repairs[0].calls.size)[1..].map(figure => (figure.least, figure.most))
}

test "a figure lies between the whole numbers on either side of it" {
  // These are 0, 2/3 and 4/3.
  expect from_first_stop(["2/0 1/0 0/1 0/2"]) == [(0, 0), (0, 1), (1, 2)]
}

test "thirds that add up to a whole number leave no choice" {
  expect from_first_stop(List.filled(3, "2/0 1/0 0/1 0/2"[..])) == [(0, 0), (2, 2), (4, 4)]
}

test "nobody may ride through a stop at which the tram empties" {
  expect from_first_stop(["4/- 0/4 3/0 -/3"]) == [(4, 4), (0, 0), (0, 0)]
}
