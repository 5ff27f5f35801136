// A trip as the counters wrote it down, and what it means for its counts to balance.
import json { Json }
import ./sheet { max_stops }

pub const max_count = 999

pub type Count = Int where 0 <= it <= max_count, "must be a whole number from 0 to 999"

pub fn read_count(text: Str) -> Count? { Count.of(try text.trim().to_int()) }

// What was written down at one stop. A head count is the exact number of riders aboard as the tram
// leaves.
pub data Entry { boardings: Count? = none, exits: Count? = none, head_count: Count? = none }

// There's an entry for each stop. No tram leaves the last one, so it has no head count.
pub data Trip { name: Text, entries: List<Entry>, is_set_aside: Bool = false }
  where entries.size >= 2 and entries[entries.size - 1].head_count is none

pub Trip is Json

// The riders who get on and off when a tram calls at a stop, whether as counted or as corrected.
pub data Call { boardings: Size, exits: Size }

pub spec fn Entry.has_a_count(self) -> Bool {
  @boardings is not none or @exits is not none or @head_count is not none
}

pub fn Entry.is_blank(self) -> Bool {
  claim result == not @has_a_count()

  self == Entry {}
}

pub fn Entry.call(self) -> Call {
  claim result.boardings == (@boardings else 0) and result.exits == (@exits else 0)

  Call { boardings: @boardings else 0, exits: @exits else 0 }
}

// The calls as they were counted, with a blank read as nobody.
pub fn Trip.calls(self) -> List<Call> { @entries.map(entry => entry.call()) }

// A trip is complete once its exits at the last stop are in.
pub fn Trip.is_complete(self) -> Bool {
  claim result == (@entries.last() is some(last) and last.exits is not none)

  @entries[@entries.size - 1].exits is not none
}

// How many stops there are up to the last one that has anything written down.
pub fn Trip.stops_counted(self) -> Size {
  claim result <= @entries.size and (result == 0 or @entries[result - 1].has_a_count())
  claim every stop in result..@entries.size { not @entries[stop].has_a_count() }

  (@entries.find_last_where(entry => not entry.is_blank()) else return 0) + 1
}

// The load that the tram has to leave this stop with, if that's known for certain.
pub fn Trip.known_load(self, stop: Size) -> Count? {
  require stop < @entries.size

  // A load that was wrongly taken as known would rule out smaller repairs.
  claim if stop < @entries.size - 1 { result == @entries[stop].head_count }
  claim if stop == @entries.size - 1 { result == @entries[stop].exits.map(_ => Count(0)) }

  if stop == @entries.size - 1 and @is_complete() { 0 } else { @entries[stop].head_count }
}

// The riders aboard as the tram reaches a stop. It starts its trip empty.
pub spec fn aboard(calls: [Call], stop: Int) -> Int {
  calls[..stop].sum(call => Int(call.boardings) - call.exits)
}

pub fn arriving(calls: [Call], stop: Size) -> Int {
  require stop <= calls.size
  proved require stop <= max_stops
  claim never panics
  claim result == aboard(calls, stop)

  calls[..stop].sum(call => Int(call.boardings) - call.exits)
}

pub fn leaving(calls: [Call], stop: Size) -> Int {
  require stop < calls.size
  proved require stop < max_stops

  arriving(calls, stop + 1)
}

// Riders get off before others get on, so nobody leaves at the stop where they boarded.
pub spec fn is_possible_at(trip: Trip, calls: [Call], stop: Size) -> Bool {
  calls[stop].exits <= aboard(calls, stop)
    and (if trip.known_load(stop) is some(load) { aboard(calls, stop + 1) == load })
}

// Whether these calls could really have happened on this trip.
pub spec fn is_balanced(trip: Trip, calls: [Call]) -> Bool {
  calls.size == trip.entries.size
    and (every stop in 0..calls.size { is_possible_at(trip, calls, stop) })
}

pub fn Trip.is_balanced_by(self, calls: [Call]) -> Bool {
  proved require @entries.size <= max_stops
  claim result == is_balanced(self, calls)

  if calls.size != @entries.size { return false }
  for stop, call in calls {
    if call.exits > arriving(calls, stop) { return false }
    if @known_load(stop) is some(load) and leaving(calls, stop) != load { return false }
  }

  true
}
