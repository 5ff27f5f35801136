// The journeys between places. They're only sums of the journeys between stops, so nothing here is
// estimated or rounded.
import ./joins { Joins, Place, cover }
import ./journeys { Journey, Journeys }
import ./trip { Call }

// `arrivals[to][from]` is how many rode from one place to another, or within one if they're the
// same.
pub type PlaceJourneys {
  pub readonly places: List<Place>,
  pub readonly calls: List<Call>,
  pub readonly arrivals: List<List<Size>>,
}
  claim @places.size >= 2 and @places.size == @calls.size == @arrivals.size
  claim every origins in @arrivals { origins.size == @places.size }

  // Every journey runs forward, which it can only do within a place if that has several stops.
  claim every to, origins in @arrivals {
    every from, riders in origins {
      riders == 0 or from < to or (from == to and @places[to].first < @places[to].last)
    }
  }

  claim every to, origins in @arrivals { origins.sum() == @calls[to].exits }
  claim every from, call in @calls {
    @arrivals.sum(origins => Int(origins[from])) == call.boardings
  }

spec fn over(place: Place, figure: fn(Int) -> Int) -> Int {
  range_list(place.first, place.last + 1).sum(figure)
}

spec fn boardings_at(journeys: Journeys, stop: Int) -> Int {
  if 0 <= stop < journeys.calls.size { journeys.calls[stop].boardings } else { 0 }
}

spec fn exits_at(journeys: Journeys, stop: Int) -> Int {
  if 0 <= stop < journeys.calls.size { journeys.calls[stop].exits } else { 0 }
}

spec fn between_stops(journeys: Journeys, from: Int, to: Int) -> Int {
  if 0 <= from < to < journeys.arrivals.size { journeys.arrivals[to][from] } else { 0 }
}

spec fn between_places(journeys: Journeys, from: Place, to: Place) -> Int {
  over(to, end => over(from, start => between_stops(journeys, start, end)))
}

pub fn PlaceJourneys.new(journeys: Journeys, joins: Joins) -> PlaceJourneys {
  require joins.stops() == journeys.calls.size
  claim result.places == joins.places()
  claim every at, place in result.places {
    result.calls[at].boardings == over(place, stop => boardings_at(journeys, stop))
      and result.calls[at].exits == over(place, stop => exits_at(journeys, stop))
  }

  claim every to, origins in result.arrivals {
    every from, riders in origins {
      riders == between_places(journeys, result.places[from], result.places[to])
    }
  }

  // No rider is lost or counted twice, however the stops are joined.
  claim result.arrivals.sum(origins => origins.sum())
    == journeys.arrivals.sum(origins => origins.sum())

  // With nothing joined, every figure is the stops' own.
  claim if not joins.to_next.has(true) {
    result.calls == journeys.calls
      and (every to, origins in journeys.arrivals {
        every from, riders in origins { result.arrivals[to][from] == riders }
      })
  }

  places = joins.places()
  calls = places.map(place => Call {
    boardings: journeys.calls[place.first..place.last + 1].sum(call => Int(call.boardings)),
    exits: journeys.calls[place.first..place.last + 1].sum(call => Int(call.exits)),
  })

  arrivals = places.map(to => places.map(from => riders_between(journeys, from, to)))
  prove every at, place in places {
    calls[at].boardings == over(place, stop => boardings_at(journeys, stop))
      and calls[at].exits == over(place, stop => exits_at(journeys, stop))
  }

  prove every at, place in places {
    if place.first == place.last { calls[at] == journeys.calls[place.first] }
  }

  proof adds_up(journeys, places, calls, arrivals)
  PlaceJourneys { places, calls, arrivals }
}

fn riders_between(journeys: Journeys, from: Place, to: Place) -> Size {
  require to.last < journeys.calls.size
  claim result == between_places(journeys, from, to)
  claim result == 0 or from.first < to.last
  claim if from.first == from.last and to.first == to.last {
    result == between_stops(journeys, from.first, to.first)
  }

  var riders: Size = 0
  for end in to.first..to.last + 1 {
    for start in from.first..from.last + 1 { riders += journeys.riders(start, end) }
  }

  riders
}

// Each pair of places that somebody rode between, in the order of `Journeys.list`. A journey's ends
// are positions in `places`.
pub fn PlaceJourneys.list(self) -> List<Journey> {
  claim every journey in result {
    journey.from <= journey.to < @places.size
      and 0 < journey.riders == @arrivals[journey.to][journey.from]
  }

  claim every to, origins in @arrivals {
    every from, riders in origins { riders == 0 or result.has(Journey { from, to, riders }) }
  }

  // No pair is listed twice.
  claim every later, journey in result {
    every earlier in 0..later {
      (result[earlier].to, result[earlier].from) < (journey.to, journey.from)
    }
  }

  var found = List<Journey>()
  for to, origins in @arrivals {
    for from, riders in origins {
      if riders > 0 { found.push(Journey { from, to, riders }) }
    }
  }

  found
}

// A table of places adds up along its rows and its columns, since the table of stops does.
proof fn adds_up(journeys: Journeys, places: [Place], calls: [Call], arrivals: [List<Size>]) {
  require cover(places, journeys.calls.size) and places.size == calls.size == arrivals.size
  require every at, place in places {
    calls[at].boardings == over(place, stop => boardings_at(journeys, stop))
      and calls[at].exits == over(place, stop => exits_at(journeys, stop))
  }

  require every to, origins in arrivals {
    origins.size == places.size
      and (every from, riders in origins {
        riders == between_places(journeys, places[from], places[to])
      })
  }

  claim every to, origins in arrivals { origins.sum() == calls[to].exits }
  claim every from, call in calls {
    arrivals.sum(origins => Int(origins[from])) == call.boardings
  }

  claim arrivals.sum(origins => origins.sum()) == journeys.arrivals.sum(origins => origins.sum())

  prove every to, origins in arrivals { origins.sum() == calls[to].exits } by {
    all_arrive(journeys, places, places[to])
  }

  prove every from, call in calls {
    arrivals.sum(origins => Int(origins[from])) == call.boardings
  } by {
    all_depart(journeys, places, places[from])
    prove every done in 0..=places.size {
      arrivals[..done].sum(origins => Int(origins[from]))
        == places[..done].sum(to => between_places(journeys, places[from], to))
    }
  }

  proof by_places_or_stops(places, journeys.calls.size, stop => exits_at(journeys, stop))
  prove arrivals.sum(origins => origins.sum())
    == places.sum(place => over(place, stop => exits_at(journeys, stop)))
  prove every done in 0..=journeys.calls.size {
    range_list(0, done).sum(stop => exits_at(journeys, stop))
      == journeys.arrivals[..done].sum(origins => origins.sum())
  }
}

// A figure comes to the same over all the places as over all the stops.
proof fn by_places_or_stops(places: [Place], stops: Int, figure: fn(Int) -> Int) {
  require cover(places, stops)
  claim places.sum(place => over(place, figure)) == range_list(0, stops).sum(figure)

  prove every done in 1..=places.size {
    places[..done].sum(place => over(place, figure))
      == range_list(0, places[done - 1].last + 1).sum(figure)
  }
}

proof fn all_arrive(journeys: Journeys, places: [Place], to: Place) {
  require cover(places, journeys.calls.size) and to.last < journeys.calls.size
  claim places.sum(from => between_places(journeys, from, to))
    == over(to, stop => exits_at(journeys, stop))

  prove every end in to.first..to.last + 1 {
    places.sum(from => over(from, start => between_stops(journeys, start, end)))
      == exits_at(journeys, end)
  } by {
    by_places_or_stops(places, journeys.calls.size, start => between_stops(journeys, start, end))
    prove every done in 0..=journeys.calls.size {
      range_list(0, done).sum(start => between_stops(journeys, start, end))
        == journeys.arrivals[end][..min(done, end)].sum()
    }
  }

  sum_by_rows_or_columns(
    places,
    range_list(to.first, to.last + 1),
    (from, end) => over(from, start => between_stops(journeys, start, end)),
    from => between_places(journeys, from, to),
    end => exits_at(journeys, end),
  )
}

proof fn all_depart(journeys: Journeys, places: [Place], from: Place) {
  require cover(places, journeys.calls.size) and from.last < journeys.calls.size
  claim places.sum(to => between_places(journeys, from, to))
    == over(from, stop => boardings_at(journeys, stop))

  by_places_or_stops(
    places,
    journeys.calls.size,
    end => over(from, start => between_stops(journeys, start, end)),
  )

  sum_by_rows_or_columns(
    range_list(from.first, from.last + 1),
    range_list(0, journeys.calls.size),
    (start, end) => between_stops(journeys, start, end),
    start => boardings_at(journeys, start),
    end => over(from, start => between_stops(journeys, start, end)),
  )
}
