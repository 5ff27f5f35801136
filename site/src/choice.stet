// The trips that the estimates are drawn from.
import ./journeys { Journeys, pool }
import ./proofs/exact { could_ride, exact_figure }
import ./repair { Repair, repair_again }
import ./sheet { Sheet, max_stops, max_trips }

// `trips` has their positions in the sheet. These claims are all that `pool` needs of its callers.
pub type Choice {
  pub readonly trips: List<Size>,
  pub readonly repairs: List<Repair>,
  pub readonly stops: Size,
}
  claim 2 <= @stops <= max_stops and @trips.size == @repairs.size <= max_trips
  claim every repair in @repairs { repair.trip.is_complete() and repair.calls.size == @stops }
  claim every later, at in @trips {
    every earlier in 0..later { @trips[earlier] < at }
  }

// Chooses every usable trip, or `only` one of them. `known` has repairs that needn't be made again.
pub fn Choice.new(sheet: Sheet, only: Size?, known: [Repair]) -> Choice {
  claim never panics
  claim terminates
  claim result.stops == sheet.stops.size
  claim every at, trip in sheet.trips {
    result.trips.has(at)
      == (trip.is_complete() and not trip.is_left_out and (only is none or only == at))
  }

  // Each has its own repair, and none is counted twice.
  claim every later, at in result.trips {
    at < sheet.trips.size
      and result.repairs[later].trip == sheet.trips[at]
      and (every earlier in 0..later { result.trips[earlier] < at })
  }

  trips = sheet.usable_trips().filter(at => only is none or only == at)
  repairs = trips.map(at => repair_again(sheet.trips[at], at, known))
  Choice { trips, repairs, stops: sheet.stops.size }
}

// A doubtful trip's position in the sheet, and how many riders its repair changes.
pub data Doubt { trip: Size, riders: Int }

pub fn Choice.doubts(self) -> List<Doubt> {
  claim every doubt: Doubt {
    result.has(doubt) == (any at, repair in @repairs {
      repair.is_doubtful() and doubt.trip == @trips[at] and doubt.riders == repair.size()
    })
  }

  // They're in the sheet's order, and none is counted twice.
  claim every later, doubt in result {
    every earlier in 0..later { result[earlier].trip < doubt.trip }
  }

  var doubts = List<Doubt>()
  for at, repair in @repairs {
    if repair.is_doubtful() {
      doubts.push(Doubt { trip: @trips[at], riders: repair.size() })
    }
  }

  doubts
}

// Any choice from any sheet has journeys.
pub fn Choice.journeys(self) -> Journeys {
  claim never panics except ["deep recursion"]
  claim terminates
  claim result.calls.size == @stops
  claim every stop, call in result.calls {
    call.boardings == @repairs.sum(repair => Int(repair.calls[stop].boardings))
      and call.exits == @repairs.sum(repair => Int(repair.calls[stop].exits))
  }

  // The page calls this and not `pool`, and the totals alone would allow any table that adds up.
  claim every to, origins in result.arrivals {
    every from, riders in origins {
      exact_figure(@repairs, from, to).is_within_a_rider_of(riders)
        and (riders == 0 or (any repair in @repairs { could_ride(repair.calls, from, to) }))
    }
  }

  // Nobody rides between two stops unless one of the trams serves both.
  claim every to, origins in result.arrivals {
    every from, riders in origins {
      riders == 0
        or (any repair in @repairs {
          repair.trip.entries[from].is_served and repair.trip.entries[to].is_served
        })
    }
  }

  pool(@repairs, @stops)
}
