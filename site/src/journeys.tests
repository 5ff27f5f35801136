import random
import ./helpers { Drawn, Few, trip_from, trip_of, written }
import ./repair { repair }
import ./sheet { max_stops }
import ./trip { Trip, max_count }

fn arrivals_of(text: Str) -> List<List<Size>> {
  repaired = repair(trip_of(text))
  pool([repaired], repaired.calls.size).arrivals
}

test "those who get off are drawn in proportion from those aboard" {
  // At the third stop, 6 of the 9 aboard are from the first stop and 3 from the second.
  expect arrivals_of("10/- 3/4 5/3 -/11") == [[], [4], [2, 1], [4, 2, 5]]
}

test "nobody rides through a stop at which the tram empties" {
  expect arrivals_of("4/- 3/4 -/3") == [[], [4], [0, 3]]
}

test "journeys are made from the corrected counts" { expect arrivals_of("5/-=7 -/5") == [[], [7]] }

test "a trip that nobody rode has no journeys" {
  expect arrivals_of("0/- 0/0 -/0") == [[], [0], [0, 0]]
}

test "a lone rider isn't rounded down all the way to the end of the line" {
  // A fifth of those aboard get off at each stop, so half would have gone by the fourth.
  arrivals = arrivals_of("1/- 19/0 {"4/4 ".repeat(20)}-/20")
  expect arrivals.find_where(origins => origins.first() == 1) is some(3..=6)
}

// The share of those who board at `from` who get off at `to`, if riders could be split.
fn exact_share(calls: [Call], from: Size, to: Size) -> F64 {
  var share = 1.0
  for stop in from + 1..=to {
    load = calls[..stop].sum(call => Int(call.boardings) - call.exits)
    leaving = if load == 0 { 0.0 } else { F64(calls[stop].exits) / F64(load) }
    share *= if stop == to { leaving } else { 1.0 - leaving }
  }

  share
}

// The furthest that any estimate is from its exact figure. That's infinite if a journey that
// nobody could have made has a rider.
fn worst_error(trips: [Trip]) -> F64 {
  repairs = trips.map(repair)
  stops = trips[0].entries.size
  journeys = pool(repairs, stops)
  var worst = 0.0
  for to in 0..stops {
    for from in 0..to {
      exact = repairs.sum(it => F64(it.calls[from].boardings) * exact_share(it.calls, from, to))
      riders = F64(journeys.riders(from, to))
      if exact == 0.0 and riders > 0.0 { return F64.infinity() }
      worst = max(worst, (riders - exact).abs())
    }
  }

  worst
}

test "each estimate is near its exact fraction" (stops: List<Drawn>, ons: Few?, offs: Few) {
  expect worst_error([trip_from(stops, ons, offs)]) < 1.0
}

type Line = List<Drawn> where it.size < max_stops

// A trip that's counted several times over, since like trips are the ones that round alike.
data Repeated { stops: Line, offs: Few, repeats: Few }
type Others = List<Repeated> where it.size <= 8

test "each estimate is near its exact figure, over any number of trips" (
  first: Repeated,
  others: Others,
) {
  var trips = List<Trip>()
  for drawn in [first] + others {
    stops = List.filled_by(first.stops.size, at => drawn.stops.get(at) else first.stops[at])
    trips.grow_by(drawn.repeats + 1, trip_from(stops, none, drawn.offs))
  }

  expect worst_error(trips) < 1.0
}

expect worst_error(List.filled(3, trip_of("-/- -/- -/- -/1=3 -/0"))) < 1.0

// A trip on which each rider boards anywhere, and gets off at any later stop.
fn ridden_trip(edit rng: random.Rng, stops: Size, riders: Size) -> Trip {
  var calls = List.filled(stops, Call { boardings: 0, exits: 0 })
  for _ in 0..riders {
    from = rng.below(stops - 1)
    calls[from].boardings += 1
    calls[from + 1 + rng.below(stops - 1 - from)].exits += 1
  }

  trip_of(written(calls))
}

test "each estimate is near its exact figure on a varied day" (seed: u64) {
  var rng = random.new(seed)
  stops = 2 + rng.below(24)
  riders = 1 + rng.below(80)
  expect worst_error(List.filled_by(1 + rng.below(40), _ => ridden_trip(edit rng, stops, riders)))
    < 1.0
}

// Zeros empty the tram along the way, which leaves the rounding few ways to add up.
test "each estimate is near its exact figure on a long line, however quiet or busy" (seed: u64) {
  var rng = random.new(seed), trips = List<Trip>()
  stops = 2 + rng.below(max_stops - 1)
  counts = [[0, 0, 1, 1], [0, 0, 0, 2], [1, 1, 2, 3], [0, 1, 1, max_count]][rng.below(4)]
  for _ in 0..1 + rng.below(4) {
    calls = List.filled_by(stops, _ => Call {
      boardings: counts[rng.below(counts.size)],
      exits: counts[rng.below(counts.size)],
    })

    trips.grow_by(1 + rng.below(2) * rng.below(15), trip_of(written(calls)))
  }

  expect worst_error(trips) < 1.0
}

test "each estimate is near its exact figure on the fullest sheet" {
  set_time_limit(120s)

  // The second trip's blank is corrected to over 58,000 riders.
  filling = trip_of("{"999/0 ".repeat(30)}{"0/999 ".repeat(30)}")
  emptying = trip_of("-/- {"7/999 ".repeat(58)}-/999")
  expect worst_error(List.filled_by(60, at => if at < 59 { filling } else { emptying })) < 1.0
}

test "the order of the trips makes no difference" (seed: u64) {
  var rng = random.new(seed)
  repairs = List.filled_by(5, _ => repair(ridden_trip(edit rng, 8, 10)))
  expect pool(repairs, 8).arrivals == pool(repairs.reversed(), 8).arrivals
}

test "several trips' journeys are added together" {
  pooled = pool([repair(trip_of("4/- 3/4 -/3")), repair(trip_of("5/- 1/0 -/6"))], 3)
  expect pooled.arrivals == [[], [4], [5, 4]]
  expect written(pooled.calls) == "9/0 4/4 0/9" and pooled.total() == 13
  expect pooled.riders(0, 2) == 5 and pooled.riders(2, 0) == 0
}

expect pool([], 3).total() == 0

test "the list leaves out the pairs that nobody rode between" {
  expect pool([repair(trip_of("4/- 3/4 -/3"))], 3).list()
    == [Journey { from: 0, to: 1, riders: 4 }, Journey { from: 1, to: 2, riders: 3 }]
}
