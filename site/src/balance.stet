// The plainest way to balance a trip: walk along it, and put each stop right on arriving there.
// That piles each correction onto the stop where it shows, but no repair is smaller.
import ./sheet { max_stops }
import ./trip { Call, Count, Entry, Trip, aboard, is_balanced, is_possible_at, max_count }

// The riders that are added to a count, or else taken from it. A blank had none. The claims measure
// repairs by this, and the code by `gap`, so that one slip can't change both.
pub spec fn riders_changed(counted: Count?, corrected: Int) -> Int {
  was = Int(counted else 0)
  if corrected >= was { corrected - was } else { was - corrected }
}

pub spec fn changes_at(entry: Entry, call: Call) -> Int {
  riders_changed(entry.boardings, call.boardings) + riders_changed(entry.exits, call.exits)
}

fn gap(entry: Entry, call: Call) -> Int {
  claim result == changes_at(entry, call)

  counted = entry.call()
  (Int(counted.boardings) - call.boardings).abs() + (Int(counted.exits) - call.exits).abs()
}

pub spec fn changes_before(trip: Trip, calls: [Call], stop: Int) -> Int {
  range_list(0, stop).sum(earlier => changes_at(trip.entries[earlier], calls[earlier]))
}

pub proof fn changes_only_grow(trip: Trip, calls: [Call], earlier: Int, later: Int) {
  require 0 <= earlier <= later <= calls.size == trip.entries.size
  claim changes_before(trip, calls, earlier) <= changes_before(trip, calls, later)
}

// The size of a repair: how many boardings and exits it adds to the counts or takes from them.
pub fn changes(trip: Trip, calls: [Call]) -> Int {
  proved require calls.size == trip.entries.size <= max_stops
  claim never panics
  claim result == changes_before(trip, calls, calls.size)

  var total = 0
  for stop, call in calls {
    invariant 0 <= total <= 2 * stop * Size.largest()

    total += gap(trip.entries[stop], call)
  }

  total
}

// The call that's nearest to the counted one, of those that are possible with this load.
fn nearest_call(counted: Call, load: Size, known_load: Size?) -> Call {
  exits = min(counted.exits, load)
  target = known_load else return Call { ..counted, exits }
  staying = min(load - exits, target)
  Call { boardings: target - staying, exits: load - staying }
}

// Says that a call changes the exits only to keep them within the load, and anything more only to
// reach a load that's known. At a stop that isn't served, every repair has the same call.
spec fn is_forced_at(trip: Trip, calls: [Call], stop: Size) -> Bool {
  if not trip.entries[stop].is_served { return true }
  counted = trip.entries[stop].call()
  exits = min(counted.exits, aboard(calls, stop))
  drift = aboard(calls, stop + 1) - (aboard(calls, stop) - exits + counted.boardings)
  changes_at(trip.entries[stop], calls[stop]) == counted.exits - exits + drift.abs()
    and (drift == 0 or trip.known_load(stop) is not none)
}

// By any stop, a rival repair has changed as much as the walk has, and one more for each rider by
// which their loads differ.
proof fn walk_stays_ahead(trip: Trip, walk: [Call], rival: [Call], stop: Size) {
  require is_balanced(trip, walk) and is_balanced(trip, rival) and stop <= walk.size
  require every earlier in 0..walk.size { is_forced_at(trip, walk, earlier) }
  claim changes_before(trip, walk, stop) + (aboard(walk, stop) - aboard(rival, stop)).abs()
    <= changes_before(trip, rival, stop)

  if stop > 0 {
    last = stop - 1
    walk_stays_ahead(trip, walk, rival, last)
    prove is_forced_at(trip, walk, last)
    prove changes_before(trip, walk, stop)
      == changes_before(trip, walk, last) + changes_at(trip.entries[last], walk[last])
    prove changes_before(trip, rival, stop)
      == changes_before(trip, rival, last) + changes_at(trip.entries[last], rival[last])
  }
}

// Whether no calls that balance the trip are nearer to its counts than these.
pub spec fn is_smallest(trip: Trip, calls: [Call]) -> Bool {
  every rival: List<Call> {
    if is_balanced(trip, rival) {
      changes_before(trip, calls, calls.size) <= changes_before(trip, rival, rival.size)
    }
  }
}

pub fn balance(trip: Trip) -> List<Call> {
  proved require trip.entries.size <= max_stops
  claim never panics
  claim result.size == trip.entries.size and is_balanced(trip, result)
  claim is_smallest(trip, result)
  claim changes_before(trip, result, result.size) <= 3 * max_count * result.size

  var calls = List<Call>(), load: Size = 0
  for stop, entry in trip.entries {
    invariant calls.size == stop and load == aboard(calls, stop)
    invariant changes_before(trip, calls, stop) + load <= 3 * max_count * stop

    // This is all that `walk_stays_ahead` needs to know about how the calls were chosen.
    invariant every earlier in 0..stop { is_forced_at(trip, calls, earlier) }

    call = nearest_call(entry.served_call(), load, trip.known_load(stop))
    load = load - call.exits + call.boardings
    calls.push(call)
  }

  prove every rival: List<Call> {
    if is_balanced(trip, rival) {
      changes_before(trip, calls, calls.size) <= changes_before(trip, rival, rival.size)
    }
  } by {
    if is_balanced(trip, rival) { walk_stays_ahead(trip, calls, rival, calls.size) }
  }

  calls
}

pub proof fn leaves_balanced_counts_alone(trip: Trip, calls: [Call]) {
  require is_balanced(trip, calls) and is_smallest(trip, calls) and is_balanced(trip, trip.calls())
  claim calls == trip.calls()

  prove changes_before(trip, calls, calls.size) <= 0
  prove every stop in 0..calls.size { changes_at(trip.entries[stop], calls[stop]) == 0 }
}
