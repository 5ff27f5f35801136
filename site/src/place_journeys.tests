import ./helpers { Drawn, Few, trip_from, trip_of }
import ./journeys { pool }
import ./repair { repair }
import ./trip { Trip }

fn journeys_of(trip: Trip) -> Journeys { pool([repair(trip)], trip.entries.size) }

// Each of the stops in `joined` is joined to the next.
fn by_place(trip: Str, joined: [Size]) -> PlaceJourneys {
  journeys = journeys_of(trip_of(trip))
  var joins = Joins(journeys.calls.size)
  for stop in joined { expect joins.join(stop) }
  PlaceJourneys(journeys, joins)
}

test "a place's figures are those of its stops added together" {
  found = by_place("12/0 8/4 4/0 0/15 0/5", [1, 3])
  expect found.arrivals == [[0, 0, 0], [4, 0, 0], [8, 12, 0]]
  expect found.calls.map(call => (call.boardings, call.exits)) == [(12, 0), (12, 4), (0, 20)]
}

test "riders between two stops of one place are kept, as a journey within it" {
  // By stops, these are AB 4, AC 2, AD 4, BC 1, BD 2 and CD 5.
  expect by_place("10/- 3/4 5/3 -/11", [0, 2]).arrivals == [[4, 0], [9, 5]]
}

test "nothing is estimated again, which here would give other figures" {
  // Taken as one stop, B and C would have A's 10 riders and 10 exits, and so send none of them on.
  expect by_place("10/0 10/0 0/10 0/10", [1]).arrivals == [[0, 0, 0], [5, 5, 0], [5, 5, 0]]
}

test "the list matches a plain tally of each journey, by the places of its ends" (
  stops: List<Drawn>,
  exits: Few,
  picks: List<u8>,
) {
  journeys = journeys_of(trip_from(stops[..min(stops.size, 20)], none, exits))
  var joins = Joins(journeys.calls.size)
  expect PlaceJourneys(journeys, joins).list() == journeys.list()

  for pick in picks { _ = joins.join(pick % joins.to_next.size) }
  var tally = Map<(Size, Size), Size>()
  for ride in journeys.list() {
    from = joins.to_next[..ride.from].count(is_joined => not is_joined)
    to = joins.to_next[..ride.to].count(is_joined => not is_joined)
    tally.get_or_insert((to, from), 0) += ride.riders
  }

  listed = PlaceJourneys(journeys, joins).list()
  expect listed.map(ride => (ride.to, ride.from)) == tally.keys().sorted()
  for ride in listed { expect tally.get((ride.to, ride.from)) == ride.riders }
}
