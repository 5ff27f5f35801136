// Finds the loads that can't be true, which the grid lights up.
import ./trip { Trip, aboard, is_balanced, is_possible_at }

pub type Problem =
  | below_zero(load: Int)
  | too_many_exits(exits: Int, aboard: Int)
  | misses_head_count(load: Int, head_count: Int)
  | left_aboard(load: Int)

spec fn is_possible_before(trip: Trip, stop: Int) -> Bool {
  every earlier in 0..stop { is_possible_at(trip, trip.calls(), earlier) }
}

// The load as the tram reaches a stop, going by what was written down. A head count is exact, so
// the sum starts afresh from it. A slip before it then neither hides a later one nor shows twice.
spec fn written_load(trip: Trip, stop: Int) -> Int {
  require 0 <= stop <= trip.entries.size

  if stop == 0 { return 0 }
  entry = trip.entries[stop - 1]
  if entry.head_count is some(heads) { return heads }
  written_load(trip, stop - 1) + (entry.boardings else 0) - (entry.exits else 0)
}

fn counted_arriving(trip: Trip, stop: Size) -> Int {
  require stop < trip.entries.size
  claim result == written_load(trip, stop)
  claim if is_possible_before(trip, stop) { result == aboard(trip.calls(), stop) }

  var load = 0
  for earlier in 0..stop {
    entry = trip.entries[earlier]
    load += Int(entry.call().boardings) - entry.call().exits
    if entry.head_count is some(heads) { load = heads }
  }

  load
}

// The load that the counts give as the tram leaves a stop.
pub fn counted_load(trip: Trip, stop: Size) -> Int {
  require stop < trip.entries.size
  spec entry = trip.entries[stop]
  claim result == written_load(trip, stop) + (entry.boardings else 0) - (entry.exits else 0)

  call = trip.entries[stop].call()
  counted_arriving(trip, stop) + call.boardings - call.exits
}

// Says what's wrong at a stop, going by the counts as they were written down.
pub fn problem_at(trip: Trip, stop: Size) -> Problem? {
  require stop < trip.entries.size
  claim if is_possible_before(trip, stop) {
    (result is none) == is_possible_at(trip, trip.calls(), stop)
  }

  claim if counted_load(trip, stop) < 0 { result is not none }

  // Each stop is judged by its own counted load, even after an earlier problem.
  claim (result is none)
    == ((trip.entries[stop].exits else 0) <= written_load(trip, stop)
      and (trip.known_load(stop) is none or trip.known_load(stop) == counted_load(trip, stop)))

  (arrived, load) = (counted_arriving(trip, stop), counted_load(trip, stop))
  exits = trip.entries[stop].call().exits
  if arrived < 0 { return :below_zero(arrived) }
  if exits > arrived { return :too_many_exits(exits, arrived) }
  known = try trip.known_load(stop)
  if load == known { return none }
  if stop == trip.entries.size - 1 { :left_aboard(load) } else { :misses_head_count(load, known) }
}

// Something is lit before a stop if, and only if, the counts up to there can't be true.
pub proof fn lights_what_is_impossible(trip: Trip, stop: Size) {
  require stop <= trip.entries.size
  claim is_possible_before(trip, stop)
    == (every earlier in 0..stop { problem_at(trip, earlier) is none })

  if stop > 0 { lights_what_is_impossible(trip, stop - 1) }
}

// The page stops at `stops_counted`. Whenever the counts can't be true, it lights a load up to
// there. All that could be wrong further on is that the last load shown, which is lit, stays below
// zero.
pub proof fn hides_no_problem(trip: Trip) {
  shown = trip.stops_counted()
  claim is_balanced(trip, trip.calls())
    == (every stop in 0..shown { problem_at(trip, stop) is none })
  claim every stop in shown..trip.entries.size {
    if problem_at(trip, stop) is some(problem) {
      shown > 0
        and problem_at(trip, shown - 1) is not none
        and problem == :below_zero(counted_load(trip, shown - 1))
    }
  }

  prove every stop in shown..=trip.entries.size {
    written_load(trip, stop) == written_load(trip, shown)
  }

  // So a problem anywhere along the line comes down to one that's shown.
  lights_what_is_impossible(trip, trip.entries.size)
}
