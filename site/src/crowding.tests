import ./helpers { trip_of }
import ./repair { repair }

expect loads(trip_of("5/- 3/2 -/6").calls()) == [5, 6]

test "of stretches that tie, the first is the peak" {
  expect peak(trip_of("5/- 3/1 2/2 -/7").calls()) == Peak { stretch: 1, load: 7 }
}

test "the fullest tram is the one with the highest load, and not the most riders" {
  repairs = [repair(trip_of("6/- 6/6 -/6")), repair(trip_of("1/- 7/0 -/8"))]
  expect fullest(repairs) == Fullest { trip: 1, peak: Peak { stretch: 1, load: 8 } }
  expect fullest([]) is none
}

fn stretches_of(figures: [(Int, Size)]) -> List<Traffic> {
  List.filled_by(figures.size, stretch => Traffic {
    stretch,
    riders: figures[stretch].0,
    trams: figures[stretch].1,
  })
}

test "riders per tram are compared exactly, even where they round to the same tenth" {
  stretches = stretches_of([(1801, 60), (1771, 59)])
  expect stretches.map(it => it.tenths_a_tram()) == [300, 300]
  expect most_crowded(stretches) == stretches[1]
}

test "a stretch with no tram is never the most crowded" {
  expect most_crowded(stretches_of([(0, 0), (0, 1)]))?.stretch == 1
  expect most_crowded(stretches_of([(0, 0)])) is none
}

expect stretches_of([(1, 4), (1, 3), (199, 20)]).map(it => it.tenths_a_tram()) == [3, 3, 100]
