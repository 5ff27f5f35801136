import ./helpers { Drawn, Few, trip_from }
import ./journeys { pool }
import ./repair { repair }

// Each has its own power of two, so that a total says which were counted.
const rides: List<Journey> = [
  Journey { from: 0, to: 1, riders: 1 },
  Journey { from: 0, to: 2, riders: 2 },
  Journey { from: 0, to: 3, riders: 4 },
  Journey { from: 1, to: 2, riders: 8 },
  Journey { from: 1, to: 3, riders: 16 },
  Journey { from: 2, to: 3, riders: 32 },
]

test "the whole route strands nobody" {
  expect impact(rides, Route { first: 0, last: 3 }) == Impact { served: 63 }
}

test "a rider who loses both stops is only counted once" {
  found = impact(rides, Route { first: 1, last: 2 })
  expect found == Impact { served: 8, lose_start: 3, lose_end: 48, lose_both: 4 }
  expect found.stranded() == 55
}

test "a journey that's all on the closed part loses both stops" {
  expect impact(rides, Route { first: 0, last: 1 })
    == Impact { served: 1, lose_end: 30, lose_both: 32 }
}

// These totals come straight from the counts, whichever journeys are estimated.
test "those who can't get on or off are those who were counted at the closed stops" (
  stops: List<Drawn>,
  offs: Few,
  first: Few,
  length: Few,
) {
  repaired = repair(trip_from(stops[..min(stops.size, 20)], none, offs))
  calls = repaired.calls
  found = impact(pool([repaired], calls.size).list(), Route { first, last: first + length })
  closed = calls[..min(first, calls.size)] + calls[min(first + length + 1, calls.size)..]
  expect found.lose_start + found.lose_both == closed.sum(call => Int(call.boardings))
  expect found.lose_end + found.lose_both == closed.sum(call => Int(call.exits))
}
