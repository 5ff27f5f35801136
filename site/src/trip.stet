// A trip as the counters wrote it down, and what it means for its counts to balance.
import json { Json }

pub const max_count = 999

pub type Count = Int where 0 <= it <= max_count, "must be a whole number from 0 to 999"

// What was written down at one stop. A head count is the exact number of riders aboard as the tram
// leaves.
pub data Entry { boardings: Count? = none, exits: Count? = none, head_count: Count? = none }

// There's an entry for each stop. No tram leaves the last one, so it has no head count.
pub data Trip { name: Text, entries: List<Entry>, is_set_aside: Bool = false }
  where entries.size >= 2 and entries[entries.size - 1].head_count is none

pub Trip is Json

// The riders who get on and off when a tram calls at a stop, whether as counted or as corrected.
pub data Call { boardings: Size, exits: Size }

pub fn Entry.is_blank(self) -> Bool { self == Entry {} }

pub fn Entry.call(self) -> Call {
  claim result.boardings == (@boardings else 0) and result.exits == (@exits else 0)

  Call { boardings: @boardings else 0, exits: @exits else 0 }
}

// The calls as they were counted, with a blank read as nobody.
pub fn Trip.calls(self) -> List<Call> { @entries.map(entry => entry.call()) }

// A trip is complete once its exits at the last stop are in.
pub fn Trip.is_complete(self) -> Bool { @entries[@entries.size - 1].exits is not none }

// How many stops there are up to the last one that has anything written down.
pub fn Trip.stops_counted(self) -> Size {
  (@entries.find_last_where(entry => not entry.is_blank()) else return 0) + 1
}

// The load that the tram has to leave this stop with, if that's known for certain.
pub fn Trip.known_load(self, stop: Size) -> Count? {
  require stop < @entries.size

  if stop == @entries.size - 1 and @is_complete() { 0 } else { @entries[stop].head_count }
}

// The riders aboard as the tram reaches a stop. It starts its trip empty.
pub fn arriving(calls: [Call], stop: Size) -> Int {
  require stop <= calls.size

  calls[..stop].sum(call => Int(call.boardings) - call.exits)
}

pub fn leaving(calls: [Call], stop: Size) -> Int {
  require stop < calls.size

  arriving(calls, stop + 1)
}

// Riders get off before others get on, so nobody leaves at the stop where they boarded.
pub fn Trip.is_possible_at(self, calls: [Call], stop: Size) -> Bool {
  require stop < calls.size and calls.size == @entries.size

  if calls[stop].exits > arriving(calls, stop) { return false }
  known = @known_load(stop) else return true
  leaving(calls, stop) == known
}

// Whether these calls could really have happened on this trip.
pub fn Trip.is_balanced_by(self, calls: [Call]) -> Bool {
  if calls.size != @entries.size { return false }
  for stop in 0..calls.size {
    if not @is_possible_at(calls, stop) { return false }
  }

  true
}
