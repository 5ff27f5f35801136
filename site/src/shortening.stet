// Works out who would be stranded if trams only ran over part of the line.
import ./journeys { Journey }

// The stops that would still be served, with both ends included.
pub data Route { first: Size, last: Size } where first <= last

spec fn Route.closes(self, stop: Size) -> Bool { stop < @first or stop > @last }

pub fn Route.has(self, stop: Size) -> Bool {
  claim result == not @closes(stop)

  @first <= stop <= @last
}

pub fn Route.serves(self, journey: Journey) -> Bool {
  claim result == not (@closes(journey.from) or @closes(journey.to))

  @has(journey.from) and @has(journey.to)
}

// Riders, by which of their two stops they'd lose. Each is counted once.
pub data Impact { served: Int = 0, lose_start: Int = 0, lose_end: Int = 0, lose_both: Int = 0 }

pub fn Impact.stranded(self) -> Int { @lose_start + @lose_end + @lose_both }

// The riders who can, or can't, get on and off where they did.
spec fn riders_who(journeys: [Journey], route: Route, can_get_on: Bool, can_get_off: Bool) -> Int {
  journeys.sum(journey => {
    if route.closes(journey.from) != can_get_on and route.closes(journey.to) != can_get_off {
      Int(journey.riders)
    } else {
      0
    }
  })
}

pub fn impact(journeys: [Journey], route: Route) -> Impact {
  claim result.served == riders_who(journeys, route, true, true)
  claim result.lose_start == riders_who(journeys, route, false, true)
  claim result.lose_end == riders_who(journeys, route, true, false)
  claim result.lose_both == riders_who(journeys, route, false, false)
  claim result.lose_start + result.lose_end + result.lose_both == journeys.sum(journey => {
    if min(journey.from, journey.to) < route.first or max(journey.from, journey.to) > route.last {
      Int(journey.riders)
    } else {
      0
    }
  })

  // The figure that the page gives is everyone who isn't served.
  claim if result.stranded() returns stranded {
    stranded == journeys.sum(journey => Int(journey.riders)) - result.served
  }

  // Nobody is overlooked, or counted twice.
  claim result.served + result.lose_start + result.lose_end + result.lose_both
    == journeys.sum(journey => Int(journey.riders))

  var found = Impact {}
  for journey in journeys {
    match (route.has(journey.from), route.has(journey.to)) {
      (true, true) => found.served += journey.riders
      (false, true) => found.lose_start += journey.riders
      (true, false) => found.lose_end += journey.riders
      (false, false) => found.lose_both += journey.riders
    }
  }

  found
}

pub proof fn cutting_more_never_serves_more(journeys: [Journey], longer: Route, shorter: Route) {
  require longer.first <= shorter.first and shorter.last <= longer.last
  claim riders_who(journeys, shorter, true, true) <= riders_who(journeys, longer, true, true)
}
