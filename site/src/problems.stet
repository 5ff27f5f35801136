// Finds the loads that can't be true, which the grid lights up.
import ./trip { Trip, aboard, arriving, is_possible_at, leaving }

pub type Problem =
  | below_zero(load: Int)
  | too_many_exits(exits: Int, aboard: Int)
  | misses_head_count(load: Int, head_count: Int)
  | left_aboard(load: Int)

// Says what's wrong at a stop, going by the counts as they were written down.
pub fn problem_at(trip: Trip, stop: Size) -> Problem? {
  require stop < trip.entries.size
  claim (result is none) == is_possible_at(trip, trip.calls(), stop)
  claim if aboard(trip.calls(), stop + 1) < 0 { result is not none }

  calls = trip.calls()
  (arrived, load) = (arriving(calls, stop), leaving(calls, stop))
  if arrived >= 0 and calls[stop].exits > arrived {
    return :too_many_exits(calls[stop].exits, arrived)
  }

  if arrived < 0 { return :below_zero(arrived) }
  known = try trip.known_load(stop)
  if load == known { return none }
  if stop == calls.size - 1 { :left_aboard(load) } else { :misses_head_count(load, known) }
}
