// The journeys between places. They're only sums of the journeys between stops, so nothing here is
// estimated or rounded.
import ./joins { Joins, Place, cover }
import ./journeys { Journey, Journeys }
import ./trip { Call }

// `arrivals[to][from]` is how many rode from one place to another, or within one if they're the
// same.
pub type PlaceJourneys {
  pub readonly places: List<Place>,
  pub readonly calls: List<Call>,
  pub readonly arrivals: List<List<Size>>,
}
  claim @places.size >= 2 and @places.size == @calls.size == @arrivals.size
  claim every origins in @arrivals { origins.size == @places.size }

  // Every journey runs forward, which it can only do within a place if that has several stops.
  claim every to, origins in @arrivals {
    every from, riders in origins {
      riders == 0 or from < to or (from == to and @places[to].first < @places[to].last)
    }
  }

  claim every to, origins in @arrivals { origins.sum() == @calls[to].exits }
  claim every from, call in @calls {
    @arrivals.sum(origins => Int(origins[from])) == call.boardings
  }

spec fn over(place: Place, figure: fn(Int) -> Int) -> Int {
  range_list(place.first, place.last + 1).sum(figure)
}

spec fn between_stops(journeys: Journeys, from: Int, to: Int) -> Int {
  if 0 <= from < to < journeys.arrivals.size { journeys.arrivals[to][from] } else { 0 }
}

spec fn between_places(journeys: Journeys, from: Place, to: Place) -> Int {
  over(to, end => over(from, start => between_stops(journeys, start, end)))
}

pub fn PlaceJourneys.new(journeys: Journeys, joins: Joins) -> PlaceJourneys {
  require joins.stops() == journeys.calls.size
  claim result.places == joins.places()
  claim every at, place in result.places {
    result.calls[at].boardings == over(place, stop => journeys.calls[stop].boardings)
      and result.calls[at].exits == over(place, stop => journeys.calls[stop].exits)
  }

  claim every to, origins in result.arrivals {
    every from, riders in origins {
      riders == between_places(journeys, result.places[from], result.places[to])
    }
  }

  // No rider is lost or counted twice, however the stops are joined.
  claim result.arrivals.sum(origins => origins.sum())
    == journeys.arrivals.sum(origins => origins.sum())

  // With nothing joined, every figure is the stops' own.
  claim if not joins.to_next.has(true) {
    result.calls == journeys.calls
      and (every to, origins in journeys.arrivals {
        every from, riders in origins { result.arrivals[to][from] == riders }
      })
  }

  places = joins.places()
  calls = places.map(place => Call {
    boardings: journeys.calls[place.first..place.last + 1].sum(call => Int(call.boardings)),
    exits: journeys.calls[place.first..place.last + 1].sum(call => Int(call.exits)),
  })

  arrivals = places.map(to => places.map(from => riders_between(journeys, from, to)))
  PlaceJourneys { places, calls, arrivals }
}

fn riders_between(journeys: Journeys, from: Place, to: Place) -> Size {
  require to.last < journeys.calls.size
  claim result == between_places(journeys, from, to)

  var riders: Size = 0
  for end in to.first..to.last + 1 {
    for start in from.first..from.last + 1 { riders += journeys.riders(start, end) }
  }

  riders
}

// Each pair of places that somebody rode between, in the order of `Journeys.list`. A journey's ends
// are positions in `places`.
pub fn PlaceJourneys.list(self) -> List<Journey> {
  claim every journey in result {
    journey.from <= journey.to < @places.size
      and 0 < journey.riders == @arrivals[journey.to][journey.from]
  }

  claim every to, origins in @arrivals {
    every from, riders in origins { riders == 0 or result.has(Journey { from, to, riders }) }
  }

  // No pair is listed twice.
  claim every later, journey in result {
    every earlier in 0..later {
      (result[earlier].to, result[earlier].from) < (journey.to, journey.from)
    }
  }

  var found = List<Journey>()
  for to, origins in @arrivals {
    for from, riders in origins {
      if riders > 0 { found.push(Journey { from, to, riders }) }
    }
  }

  found
}
