// Finds the loads and the counts that can't be true, which the grid lights up.
import ./measure { Measure }
import ./trip { Call, Entry, Trip, aboard, is_balanced, is_possible_at }

pub type Problem =
  | below_zero(load: Int)
  | too_many_exits(exits: Int, aboard: Int)
  | misses_head_count(load: Int, head_count: Int)
  | left_aboard(load: Int)
  | not_served(measure: Measure, riders: Int)

// Nobody gets on or off where the tram doesn't call. Such a count is a problem by itself, and is
// kept out of the loads.
pub fn stray_count(entry: Entry, measure: Measure) -> Problem? {
  claim (result is none) == (entry.is_served or (measure.in_entry(entry) else 0) == 0)

  riders = try measure.in_entry(entry)
  if entry.is_served or riders == 0 { none } else { :not_served(measure, riders) }
}

spec fn served_calls(trip: Trip) -> [Call] { trip.entries.map(entry => entry.served_call()) }

spec fn net_boardings(entry: Entry) -> Int {
  if entry.is_served { Int(entry.boardings else 0) - (entry.exits else 0) } else { 0 }
}

spec fn is_possible_before(trip: Trip, stop: Int) -> Bool {
  every earlier in 0..stop { is_possible_at(trip, served_calls(trip), earlier) }
}

// The load as the tram reaches a stop, going by what was written down. A head count is exact, so
// the sum starts afresh from it. A slip before it then neither hides a later one nor shows twice.
spec fn written_load(trip: Trip, stop: Int) -> Int {
  require 0 <= stop <= trip.entries.size

  if stop == 0 { return 0 }
  entry = trip.entries[stop - 1]
  if entry.head_count is some(heads) { return heads }
  written_load(trip, stop - 1) + net_boardings(entry)
}

fn counted_arriving(trip: Trip, stop: Size) -> Int {
  require stop < trip.entries.size
  claim result == written_load(trip, stop)
  claim if is_possible_before(trip, stop) { result == aboard(served_calls(trip), stop) }

  var load = 0
  for earlier in 0..stop {
    entry = trip.entries[earlier]
    load += Int(entry.served_call().boardings) - entry.served_call().exits
    if entry.head_count is some(heads) { load = heads }
  }

  load
}

// The load that the counts give as the tram leaves a stop.
pub fn counted_load(trip: Trip, stop: Size) -> Int {
  require stop < trip.entries.size
  claim result == written_load(trip, stop) + net_boardings(trip.entries[stop])

  call = trip.entries[stop].served_call()
  counted_arriving(trip, stop) + call.boardings - call.exits
}

// Says what's wrong with the load at a stop, going by the counts as they were written down.
pub fn problem_at(trip: Trip, stop: Size) -> Problem? {
  require stop < trip.entries.size
  claim if is_possible_before(trip, stop) {
    (result is none) == is_possible_at(trip, served_calls(trip), stop)
  }

  claim if counted_load(trip, stop) < 0 { result is not none }

  // Each stop is judged by its own counted load, even after an earlier problem.
  claim (result is none)
    == (trip.entries[stop].served_call().exits <= written_load(trip, stop)
      and (trip.known_load(stop) is none or trip.known_load(stop) == counted_load(trip, stop)))

  (arrived, load) = (counted_arriving(trip, stop), counted_load(trip, stop))
  exits = trip.entries[stop].served_call().exits
  if arrived < 0 { return :below_zero(arrived) }
  if exits > arrived { return :too_many_exits(exits, arrived) }
  known = try trip.known_load(stop)
  if load == known { return none }
  if stop == trip.last_stop() { :left_aboard(load) } else { :misses_head_count(load, known) }
}

// Something is lit before a stop if, and only if, the counts up to there can't be true.
pub proof fn lights_what_is_impossible(trip: Trip, stop: Size) {
  require stop <= trip.entries.size
  claim is_possible_before(trip, stop)
    == (every earlier in 0..stop { problem_at(trip, earlier) is none })

  if stop > 0 { lights_what_is_impossible(trip, stop - 1) }
}

// Whenever the counts can't be true, the page lights a count or one of the loads that it shows. All
// that could be wrong further on is that the last load shown, which is lit, stays below zero.
pub proof fn hides_no_problem(trip: Trip) {
  shown = min(trip.stops_counted(), trip.last_stop() + 1)
  claim is_balanced(trip, trip.calls()) == (every stop, entry in trip.entries {
    stray_count(entry, :boardings) is none
      and stray_count(entry, :exits) is none
      and (if trip.shows_load(stop) { problem_at(trip, stop) is none })
  })

  claim every stop in shown..trip.entries.size {
    if problem_at(trip, stop) is some(problem) {
      shown > 0
        and problem_at(trip, shown - 1) is not none
        and problem == :below_zero(counted_load(trip, shown - 1))
    }
  }

  prove every stop in shown..=trip.entries.size {
    written_load(trip, stop) == written_load(trip, shown)
  }

  // So a problem anywhere along the line comes down to one that's shown.
  lights_what_is_impossible(trip, trip.entries.size)
}
