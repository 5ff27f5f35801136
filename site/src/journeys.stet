// Estimates where riders traveled from and to. The counts can't say who got off at a stop, so
// everyone aboard is taken to be equally likely to.
import ./draw { draw, thinned }
import ./exact { could_ride, exact_figure }
import ./repair { Repair }
import ./trip { Call, aboard, arriving, is_possible_at }

// `calls` has the corrected boardings and exits that the journeys account for. `arrivals[to][from]`
// is how many rode from one stop to another.
pub type Journeys { pub readonly calls: List<Call>, pub readonly arrivals: List<List<Size>> }
  claim @arrivals.size == @calls.size
  // A stop's list only has places for the stops before it, so every journey runs forward.
  claim every to, origins in @arrivals { origins.size == to }
  claim every to, origins in @arrivals { origins.sum() == @calls[to].exits }
  claim every from, call in @calls { departures(@arrivals, from) == call.boardings }

pub spec fn departures(arrivals: [List<Size>], from: Int) -> Int {
  arrivals.sum(origins => if 0 <= from < origins.size { origins[from] } else { 0 })
}

pub fn Journeys.riders(self, from: Size, to: Size) -> Size {
  require to < @calls.size
  claim if from >= to { result == 0 }

  @arrivals[to].get(from) else 0
}

pub fn Journeys.total(self) -> Int { @calls.sum(call => Int(call.exits)) }

pub fn estimate(repair: Repair) -> Journeys {
  proved require repair.trip.is_complete()
  claim result.calls == repair.calls

  // `riding` has how many of those who boarded at each stop are still aboard, and `ideal` is
  // the same without any rounding.
  var arrivals = List<List<Size>>(), riding = List<Size>(), ideal = List<F64>()
  for stop, call in repair.calls {
    invariant arrivals.size == stop and riding.size == stop and ideal.size == stop
    invariant riding.sum() == aboard(repair.calls, stop)
    invariant every to, origins in arrivals {
      origins.size == to and origins.sum() == repair.calls[to].exits
    }

    invariant every from, left in riding {
      departures(arrivals, from) + left == repair.calls[from].boardings
    }

    ideal = thinned(ideal, call.exits, arriving(repair.calls, stop))
    origins = draw(riding, call.exits, ideal)
    riding = without(riding, origins)
    riding.push(call.boardings)
    ideal.push(F64(call.boardings))
    arrivals.push(origins)
  }

  prove is_possible_at(repair.trip, repair.calls, repair.calls.size - 1)
  Journeys { calls: repair.calls, arrivals }
}

fn without(groups: [Size], gone: [Size]) -> List<Size> {
  proved require gone.size == groups.size and (every at, count in gone { count <= groups[at] })
  claim result.size == groups.size and result.sum() == groups.sum() - gone.sum()
  claim every at, left in result { left == groups[at] - gone[at] }

  var left = List<Size>()
  for at, group in groups { left.push(group - gone[at]) }
  left
}

// The journeys of several trips together.
pub fn pool(repairs: [Repair], stops: Size) -> Journeys {
  require repairs.all(repair => repair.trip.is_complete() and repair.calls.size == stops)
  claim result.calls.size == stops
  claim every stop, call in result.calls {
    call.boardings == repairs.sum(repair => Int(repair.calls[stop].boardings))
      and call.exits == repairs.sum(repair => Int(repair.calls[stop].exits))
  }

  claim every to, origins in result.arrivals {
    every from, riders in origins { exact_figure(repairs, from, to).is_within_a_rider_of(riders) }
  }

  // Nobody is given a journey that was impossible on every trip.
  claim every to, origins in result.arrivals {
    every from, riders in origins {
      riders == 0 or (any repair in repairs { could_ride(repair.calls, from, to) })
    }
  }

  var pooled = no_journeys(stops)
  for repair in repairs { pooled = pooled.plus(estimate(repair)) }

  pooled
}

fn no_journeys(stops: Size) -> Journeys {
  claim result.calls.size == stops
  claim every call in result.calls { call.boardings == 0 and call.exits == 0 }

  var arrivals = List<List<Size>>()
  for to in 0..stops { arrivals.push(List.filled(to, 0)) }

  Journeys { calls: List.filled(stops, Call { boardings: 0, exits: 0 }), arrivals }
}

fn Journeys.plus(self, other: Journeys) -> Journeys {
  proved require other.calls.size == @calls.size
  claim result.calls.size == @calls.size
  claim every stop, call in result.calls {
    call.boardings == @calls[stop].boardings + other.calls[stop].boardings
      and call.exits == @calls[stop].exits + other.calls[stop].exits
  }

  var arrivals = List<List<Size>>()
  for to, origins in @arrivals {
    invariant arrivals.size == to

    invariant every from: Int {
      departures(arrivals, from)
        == departures(@arrivals[..to], from) + departures(other.arrivals[..to], from)
    }

    arrivals.push(together(origins, other.arrivals[to]))
  }

  calls = List.filled_by(@calls.size, stop => Call {
    boardings: @calls[stop].boardings + other.calls[stop].boardings,
    exits: @calls[stop].exits + other.calls[stop].exits,
  })

  Journeys { calls, arrivals }
}

fn together(groups: [Size], more: [Size]) -> List<Size> {
  proved require more.size == groups.size
  claim result.size == groups.size and result.sum() == groups.sum() + more.sum()
  claim every at, both in result { both == groups[at] + more[at] }

  var both = List<Size>()
  for at, group in groups { both.push(group + more[at]) }
  both
}

pub data Journey { from: Size, to: Size, riders: Size }

// Each pair of stops that somebody rode between.
pub fn Journeys.list(self) -> List<Journey> {
  claim every journey in result {
    journey.from < journey.to < @calls.size
      and journey.riders == @arrivals[journey.to][journey.from]
  }

  claim every to, origins in @arrivals {
    every from, riders in origins { riders == 0 or result.has(Journey { from, to, riders }) }
  }

  claim result.sum(journey => Int(journey.riders)) == @calls.sum(call => Int(call.exits))

  var found = List<Journey>()
  for to, origins in @arrivals {
    invariant found.sum(journey => Int(journey.riders)) == @calls[..to].sum(call => Int(call.exits))

    for from, riders in origins {
      invariant found.sum(journey => Int(journey.riders))
        == @calls[..to].sum(call => Int(call.exits)) + origins[..from].sum()

      if riders > 0 { found.push(Journey { from, to, riders }) }
    }
  }

  found
}
