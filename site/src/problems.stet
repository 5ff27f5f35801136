// Finds the loads that can't be true, which the grid lights up.
import ./trip { Trip, arriving, leaving }

pub type Problem =
  | below_zero(load: Int)
  | too_many_exits(exits: Int, aboard: Int)
  | misses_head_count(load: Int, head_count: Int)
  | left_aboard(load: Int)

// Says what's wrong at a stop, going by the counts as they were written down.
pub fn problem_at(trip: Trip, stop: Size) -> Problem? {
  require stop < trip.entries.size
  claim (result is none) == trip.is_possible_at(trip.calls(), stop)
  claim if leaving(trip.calls(), stop) < 0 { result is not none }

  calls = trip.calls()
  (aboard, load) = (arriving(calls, stop), leaving(calls, stop))
  if aboard >= 0 and calls[stop].exits > aboard {
    return :too_many_exits(calls[stop].exits, aboard)
  }

  if aboard < 0 { return :below_zero(aboard) }
  known = try trip.known_load(stop)
  if load == known { return none }
  if stop == calls.size - 1 { :left_aboard(load) } else { :misses_head_count(load, known) }
}
