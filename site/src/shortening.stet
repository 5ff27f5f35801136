// Works out who would be stranded if trams only ran over part of the line.
import ./journeys { Journey }

// The stops that would still be served, with both ends included.
pub data Route { first: Size, last: Size } where first <= last

pub fn Route.has(self, stop: Size) -> Bool { @first <= stop <= @last }

pub fn Route.serves(self, journey: Journey) -> Bool { @has(journey.from) and @has(journey.to) }

// Riders, by which of their two stops they'd lose. Each is counted once.
pub data Impact { served: Int = 0, lose_start: Int = 0, lose_end: Int = 0, lose_both: Int = 0 }

pub fn Impact.stranded(self) -> Int { @lose_start + @lose_end + @lose_both }

pub fn impact(journeys: [Journey], route: Route) -> Impact {
  claim result.lose_start + result.lose_end + result.lose_both == journeys.sum(journey => {
    if min(journey.from, journey.to) < route.first or max(journey.from, journey.to) > route.last {
      Int(journey.riders)
    } else {
      0
    }
  })

  // Nobody is overlooked, or counted twice.
  claim result.served + result.lose_start + result.lose_end + result.lose_both
    == journeys.sum(journey => Int(journey.riders))

  var found = Impact {}
  for journey in journeys {
    match (route.has(journey.from), route.has(journey.to)) {
      (true, true) => found.served += journey.riders
      (false, true) => found.lose_start += journey.riders
      (true, false) => found.lose_end += journey.riders
      (false, false) => found.lose_both += journey.riders
    }
  }

  found
}
