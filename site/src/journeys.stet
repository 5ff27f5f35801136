// Estimates where riders traveled from and to. The counts can't say who got off at a stop, so
// everyone aboard is taken to be equally likely to.
import ./repair { Repair }
import ./trip { Call, aboard, is_possible_at }

// `calls` has the corrected boardings and exits that the journeys account for. `arrivals[to][from]`
// is how many rode from one stop to another.
pub type Journeys { pub readonly calls: List<Call>, pub readonly arrivals: List<List<Size>> }
  claim @arrivals.size == @calls.size
  // A stop's list only has places for the stops before it, so every journey runs forward.
  claim every to, origins in @arrivals { origins.size == to }
  claim every to, origins in @arrivals { origins.sum() == @calls[to].exits }
  claim every from, call in @calls { departures(@arrivals, from) == call.boardings }

pub spec fn departures(arrivals: [List<Size>], from: Int) -> Int {
  arrivals.sum(origins => if 0 <= from < origins.size { origins[from] } else { 0 })
}

pub fn Journeys.riders(self, from: Size, to: Size) -> Size {
  require to < @calls.size
  claim if from >= to { result == 0 }

  @arrivals[to].get(from) else 0
}

pub fn Journeys.total(self) -> Int { @calls.sum(call => Int(call.exits)) }

// Picks who gets off from groups of riders, in proportion to their sizes.
fn draw(groups: [Size], exits: Size) -> List<Size> {
  proved require exits <= groups.sum()
  claim result.size == groups.size and result.sum() == exits
  claim every at, share in result { share <= groups[at] }

  // Each share is its exact fraction, rounded either up or down.
  claim every at, share in result {
    exits == 0 or (share * groups.sum() - exits * groups[at]).abs() < groups.sum()
  }

  if exits == 0 { return List.filled(groups.size, 0) }
  load = groups.sum(group => Int(group))

  // What's rounded off one share is carried to the next. Starting from a half favors neither the
  // riders who boarded first nor those who boarded last.
  var shares = List<Size>(), carry = load / 2
  for at, group in groups {
    invariant 0 <= carry < load and shares.size == at
    invariant shares.sum() * load + carry == exits * groups[..at].sum() + load / 2

    due = Int(exits) * group + carry
    shares.push(due / load)
    carry = due % load
  }

  shares
}

pub fn estimate(repair: Repair) -> Journeys {
  proved require repair.trip.is_complete()
  claim result.calls == repair.calls

  // `riding` has how many of those who boarded at each stop are still aboard.
  var arrivals = List<List<Size>>(), riding = List<Size>()
  for stop, call in repair.calls {
    invariant arrivals.size == stop and riding.size == stop
    invariant riding.sum() == aboard(repair.calls, stop)
    invariant every to, origins in arrivals {
      origins.size == to and origins.sum() == repair.calls[to].exits
    }

    invariant every from, left in riding {
      departures(arrivals, from) + left == repair.calls[from].boardings
    }

    prove is_possible_at(repair.trip, repair.calls, stop)
    origins = draw(riding, call.exits)
    riding = without(riding, origins)
    riding.push(call.boardings)
    arrivals.push(origins)
  }

  prove is_possible_at(repair.trip, repair.calls, repair.calls.size - 1)
  Journeys { calls: repair.calls, arrivals }
}

fn without(groups: [Size], gone: [Size]) -> List<Size> {
  proved require gone.size == groups.size and (every at, count in gone { count <= groups[at] })
  claim result.size == groups.size and result.sum() == groups.sum() - gone.sum()
  claim every at, left in result { left == groups[at] - gone[at] }

  var left = List<Size>()
  for at, group in groups { left.push(group - gone[at]) }
  left
}
