import ./helpers { trip_of }
import ./repair { repair }

expect loads(trip_of("5/- 3/2 -/6").calls()) == [5, 6]

test "of stretches that tie, the first is the peak" {
  expect peak(trip_of("5/- 3/1 2/2 -/7").calls()) == Peak { stretch: 1, load: 7 }
}

test "the fullest tram is the one with the highest load, and not the most riders" {
  repairs = [repair(trip_of("6/- 6/6 -/6")), repair(trip_of("1/- 7/0 -/8"))]
  expect fullest(repairs) == Fullest { trip: 1, peak: Peak { stretch: 1, load: 8 } }
  expect fullest([]) is none
}
