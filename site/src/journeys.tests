import ./helpers { Drawn, Few, trip_from, trip_of, written }
import ./repair { repair }

fn arrivals_of(text: Str) -> List<List<Size>> {
  repaired = repair(trip_of(text))
  if not repaired.trip.is_complete() { panic("the test's trip is unfinished") }
  estimate(repaired).arrivals
}

test "those who get off are drawn in proportion from those aboard" {
  // At the third stop, 6 of the 9 aboard are from the first stop and 3 from the second.
  expect arrivals_of("10/- 3/4 5/3 -/11") == [[], [4], [2, 1], [4, 2, 5]]
}

test "nobody rides through a stop at which the tram empties" {
  expect arrivals_of("4/- 3/4 -/3") == [[], [4], [0, 3]]
}

test "journeys are made from the corrected counts" { expect arrivals_of("5/-=7 -/5") == [[], [7]] }

test "a trip that nobody rode has no journeys" {
  expect arrivals_of("0/- 0/0 -/0") == [[], [0], [0, 0]]
}

test "a lone rider isn't rounded down all the way to the end of the line" {
  // A fifth of those aboard get off at each stop, so half would have gone by the fourth.
  arrivals = arrivals_of("1/- 19/0 {"4/4 ".repeat(20)}-/20")
  expect arrivals.find_where(origins => origins.first() == 1) is some(3..=6)
}

// The share of those who board at `from` who get off at `to`, if riders could be split.
fn exact_share(calls: [Call], from: Size, to: Size) -> F64 {
  var share = 1.0
  for stop in from + 1..=to {
    load = calls[..stop].sum(call => Int(call.boardings) - call.exits)
    leaving = if load == 0 { 0.0 } else { F64(calls[stop].exits) / F64(load) }
    share *= if stop == to { leaving } else { 1.0 - leaving }
  }

  share
}

test "each estimate is near its exact fraction" (stops: List<Drawn>, ons: Few?, offs: Few) {
  repaired = repair(trip_from(stops, ons, offs))
  journeys = pool([repaired], repaired.calls.size)
  for to in 0..repaired.calls.size {
    for from in 0..to {
      exact = F64(repaired.calls[from].boardings) * exact_share(repaired.calls, from, to)
      expect (F64(journeys.riders(from, to)) - exact).abs() < 2.0
    }
  }
}

test "several trips' journeys are added together" {
  pooled = pool([repair(trip_of("4/- 3/4 -/3")), repair(trip_of("5/- 1/0 -/6"))], 3)
  expect pooled.arrivals == [[], [4], [5, 4]]
  expect written(pooled.calls) == "9/0 4/4 0/9" and pooled.total() == 13
  expect pooled.riders(0, 2) == 5 and pooled.riders(2, 0) == 0
}

expect pool([], 3).total() == 0

test "the list leaves out the pairs that nobody rode between" {
  expect pool([repair(trip_of("4/- 3/4 -/3"))], 3).list()
    == [Journey { from: 0, to: 1, riders: 4 }, Journey { from: 1, to: 2, riders: 3 }]
}
