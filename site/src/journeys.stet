// Estimates where riders traveled from and to. The counts can't say who got off at a stop, so
// everyone aboard is taken to be equally likely to.
//
// `pool` takes two steps. figures.stet finds the whole numbers on either side of each pair's exact
// figure, and rounding.stet picks one of them for each pair, so that every stop adds up.
//
// Nothing in proofs/ runs. Its files show that those steps always give a close answer:
//
// - exact.stet defines the exact figure, which figures.stet is proved to stay near.
// - parts.stet shows that the small parts of riders which figures.stet counts nearly add up.
// - demand.stet uses that to show that some rounding does add up.
// - rounding.stet shows that the search can only get stuck if none does.
// - groups.stet has the lemmas about sums that those last two share.
import ./figures { figures_from }
import ./proofs/demand { Pooled, can_always_be_rounded }
import ./proofs/exact { could_ride, exact_figure, impossible_is_zero }
import ./repair { Repair, is_empty_beyond_its_ends, max_load }
import ./rounding { departures, round }
import ./sheet { max_stops, max_trips }
import ./trip { Call, aboard }

// `calls` has the corrected boardings and exits that the journeys account for. `arrivals[to][from]`
// is how many rode from one stop to another.
pub type Journeys { pub readonly calls: List<Call>, pub readonly arrivals: List<List<Size>> }
  claim @arrivals.size == @calls.size <= max_stops
  // A stop's list only has entries for the stops before it, so every journey runs forward.
  claim every to, origins in @arrivals { origins.size == to }
  claim every to, origins in @arrivals { origins.sum() == @calls[to].exits }
  claim every from, call in @calls { departures(@arrivals, from) == call.boardings }

pub fn Journeys.riders(self, from: Size, to: Size) -> Size {
  require to < @calls.size
  claim result == (if from < to { @arrivals[to][from] } else { 0 })

  @arrivals[to].get(from) else 0
}

pub fn Journeys.total(self) -> Int {
  claim never panics
  claim result == @arrivals.sum(origins => origins.sum())

  @calls.sum(call => Int(call.exits))
}

// The journeys of as many trips as a sheet can hold. Their figures are added up before they're
// rounded, since like trips would all be rounded the same way.
pub fn pool(repairs: [Repair], stops: Size) -> Journeys {
  require repairs.all(repair => repair.trip.is_complete() and repair.calls.size == stops)
  proved require stops <= max_stops and repairs.size <= max_trips
  claim never panics except ["deep recursion"]
  claim terminates
  claim result.calls.size == stops
  claim every stop, call in result.calls {
    call.boardings == repairs.sum(repair => Int(repair.calls[stop].boardings))
      and call.exits == repairs.sum(repair => Int(repair.calls[stop].exits))
  }

  claim every to, origins in result.arrivals {
    every from, riders in origins { exact_figure(repairs, from, to).is_within_a_rider_of(riders) }
  }

  // Nobody is given a journey that was impossible on every trip.
  claim every to, origins in result.arrivals {
    every from, riders in origins {
      riders == 0 or (any repair in repairs { could_ride(repair.calls, from, to) })
    }
  }

  // The totals can't overflow on the way.
  prove every stop in 0..stops {
    every done in 0..=repairs.size {
      0 <= repairs[..done].sum(repair => Int(repair.calls[stop].boardings)) <= done * max_load
        and 0 <= repairs[..done].sum(repair => Int(repair.calls[stop].exits)) <= done * max_load
    }
  }

  calls = List.filled_by(stops, stop => Call {
    boardings: repairs.sum(repair => Int(repair.calls[stop].boardings)),
    exits: repairs.sum(repair => Int(repair.calls[stop].exits)),
  })

  figures = List.filled_by(stops, from => figures_from(repairs, from, stops))
  proof all_get_off(repairs, calls)
  proof can_always_be_rounded(Pooled { repairs, figures, calls })
  arrivals = round(figures, calls)
  prove every to, origins in arrivals {
    every from, riders in origins { exact_figure(repairs, from, to).is_within_a_rider_of(riders) }
  }

  prove every to in 0..stops {
    every from in 0..to {
      if not (any repair in repairs { could_ride(repair.calls, from, to) }) {
        exact_figure(repairs, from, to).top == 0
      }
    }
  } by {
    impossible_is_zero(repairs, from, to)
  }

  Journeys { calls, arrivals }
}

// Each complete trip ends empty, so as many get off as get on over all of them.
proof fn all_get_off(repairs: [Repair], calls: [Call]) {
  require every repair in repairs {
    repair.trip.is_complete() and repair.calls.size == calls.size
  }

  require every stop, call in calls {
    call.boardings == repairs.sum(repair => Int(repair.calls[stop].boardings))
      and call.exits == repairs.sum(repair => Int(repair.calls[stop].exits))
  }

  claim calls.sum(call => Int(call.boardings)) == calls.sum(call => Int(call.exits))

  prove every stop in 0..=calls.size {
    aboard(calls, stop) == repairs.sum(repair => aboard(repair.calls, stop))
  }

  prove every repair in repairs { aboard(repair.calls, calls.size) == 0 } by {
    is_empty_beyond_its_ends(repair, calls.size)
  }

  prove aboard(calls, calls.size) == 0
}

pub data Journey { from: Size, to: Size, riders: Size }

// Each pair of stops that somebody rode between.
pub fn Journeys.list(self) -> List<Journey> {
  claim never panics
  claim every journey in result {
    journey.from < journey.to < @calls.size
      and journey.riders == @arrivals[journey.to][journey.from]
  }

  claim every to, origins in @arrivals {
    every from, riders in origins { riders == 0 or result.has(Journey { from, to, riders }) }
  }

  claim result.sum(journey => Int(journey.riders)) == @calls.sum(call => Int(call.exits))

  // No pair is listed twice, so nobody is stranded twice.
  claim every later, journey in result {
    every earlier in 0..later {
      (result[earlier].to, result[earlier].from) < (journey.to, journey.from)
    }
  }

  var found = List<Journey>()
  for to, origins in @arrivals {
    invariant found.sum(journey => Int(journey.riders)) == @calls[..to].sum(call => Int(call.exits))

    for from, riders in origins {
      invariant found.sum(journey => Int(journey.riders))
        == @calls[..to].sum(call => Int(call.exits)) + origins[..from].sum()

      if riders > 0 { found.push(Journey { from, to, riders }) }
    }
  }

  found
}
