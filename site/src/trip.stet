// A trip as the counters wrote it down, and what it means for its counts to balance.
import json { Json }
import ./sheet { max_stops }

pub const max_count = 999

pub type Count = Int where 0 <= it <= max_count, "must be a whole number from 0 to 999"

pub fn read_count(text: Str) -> Count? { Count.of(try text.trim().to_int()) }

// What was written down at one stop. A head count is the exact number of riders aboard as the tram
// leaves. A stop that the trip doesn't serve keeps any boardings and exits that were typed there.
pub data Entry {
  boardings: Count? = none,
  exits: Count? = none,
  head_count: Count? = none,
  is_served: Bool = true,
}

pub Entry is Json { omits_defaults = true }

// There's an entry for each of the line's stops. `is_left_out` is the planner's choice to keep the
// trip out of the estimates.
pub data Trip { name: Text, entries: List<Entry>, is_left_out: Bool = false }
  where entries.size >= 2 and flaw_in(entries) is none

// Sheets are saved with the name that this field first had.
pub Trip is Json { is_left_out as "is_set_aside" }

// Why some entries can't be a trip's. No tram leaves its last stop, or one where it doesn't call,
// so there's no head count to take there.
pub type Flaw = too_few_stops | head_count_at_end(stop: Size) | head_count_unserved(stop: Size)

pub fn flaw_in(entries: [Entry]) -> Flaw? {
  first = entries.find_where(entry => entry.is_served) else return :too_few_stops
  last = entries.find_last_where(entry => entry.is_served) else first
  if first == last { return :too_few_stops }
  unserved = entries.find_where(entry => not entry.is_served and entry.head_count is not none)
  if unserved is some(stop) { return :head_count_unserved(stop) }
  if entries[last].head_count is not none { :head_count_at_end(last) } else { none }
}

pub fn Trip.first_stop(self) -> Size {
  claim result < @entries.size and @entries[result].is_served
  claim every stop in 0..result { not @entries[stop].is_served }

  @entries.find_where(entry => entry.is_served) else panic("a trip serves at least two stops")
}

pub fn Trip.last_stop(self) -> Size {
  claim @first_stop() < result < @entries.size and @entries[result].is_served
  claim every stop in result + 1..@entries.size { not @entries[stop].is_served }

  @entries.find_last_where(entry => entry.is_served) else panic("a trip serves at least two stops")
}

// A tram runs over every stretch from its first stop to its last. Stretch n leaves stop n.
pub fn Trip.runs_over(self, stretch: Size) -> Bool {
  claim result
    == ((any stop, entry in @entries { entry.is_served and stop <= stretch })
      and (any stop, entry in @entries { entry.is_served and stop > stretch }))

  @first_stop() <= stretch < @last_stop()
}

pub fn Trip.serves_every_stop(self) -> Bool { @entries.all(entry => entry.is_served) }

pub fn Trip.takes_head_count(self, stop: Size) -> Bool {
  require stop < @entries.size
  claim result
    == (@entries[stop].is_served
      and (any later in stop + 1..@entries.size { @entries[later].is_served }))

  @entries[stop].is_served and stop != @last_stop()
}

// The riders who get on and off when a tram calls at a stop, whether as counted or as corrected.
pub data Call { boardings: Size, exits: Size }

const nobody = Call { boardings: 0, exits: 0 }

pub spec fn Entry.has_a_count(self) -> Bool {
  @boardings is not none or @exits is not none or @head_count is not none
}

pub fn Entry.is_blank(self) -> Bool {
  claim result == not @has_a_count()

  self == Entry { is_served: @is_served }
}

pub fn Entry.call(self) -> Call {
  claim result.boardings == (@boardings else 0) and result.exits == (@exits else 0)

  Call { boardings: @boardings else 0, exits: @exits else 0 }
}

// The part of what was counted that goes into the load, which is none of it if the stop isn't
// served.
pub fn Entry.served_call(self) -> Call {
  claim result == (if @is_served { @call() } else { Call { boardings: 0, exits: 0 } })

  if @is_served { @call() } else { nobody }
}

// The calls as they were counted, with a blank read as nobody.
pub fn Trip.calls(self) -> List<Call> { @entries.map(entry => entry.call()) }

// A trip is complete once its exits at its own last stop are in.
pub fn Trip.is_complete(self) -> Bool {
  claim result == (any stop, entry in @entries {
    entry.is_served
      and entry.exits is not none
      and (every later in stop + 1..@entries.size { not @entries[later].is_served })
  })

  @entries[@last_stop()].exits is not none
}

// How many stops there are up to the last one that has anything written down.
pub fn Trip.stops_counted(self) -> Size {
  claim result <= @entries.size and (result == 0 or @entries[result - 1].has_a_count())
  claim every stop in result..@entries.size { not @entries[stop].has_a_count() }

  (@entries.find_last_where(entry => not entry.is_blank()) else return 0) + 1
}

// Whether the page and the download give a load for this stop.
pub fn Trip.shows_load(self, stop: Size) -> Bool {
  claim result == (@first_stop() <= stop <= @last_stop() and stop < @stops_counted())

  stop < @stops_counted() and @first_stop() <= stop <= @last_stop()
}

// The load that the tram has to leave this stop with, if that's known for certain.
pub fn Trip.known_load(self, stop: Size) -> Count? {
  require stop < @entries.size

  // A load that was wrongly taken as known would rule out smaller repairs.
  claim if stop != @last_stop() { result == @entries[stop].head_count }
  claim if stop == @last_stop() { result == @entries[stop].exits.map(_ => Count(0)) }

  if stop == @last_stop() and @is_complete() { 0 } else { @entries[stop].head_count }
}

// The riders aboard as the tram reaches a stop. It starts its trip empty.
pub spec fn aboard(calls: [Call], stop: Int) -> Int {
  calls[..stop].sum(call => Int(call.boardings) - call.exits)
}

pub fn arriving(calls: [Call], stop: Size) -> Int {
  require stop <= calls.size
  proved require stop <= max_stops
  claim never panics
  claim result == aboard(calls, stop)

  calls[..stop].sum(call => Int(call.boardings) - call.exits)
}

pub fn leaving(calls: [Call], stop: Size) -> Int {
  require stop < calls.size
  proved require stop < max_stops

  arriving(calls, stop + 1)
}

// Riders get off before others get on, so nobody leaves at the stop where they boarded. Nobody does
// either at a stop that isn't served.
pub spec fn is_possible_at(trip: Trip, calls: [Call], stop: Size) -> Bool {
  calls[stop].exits <= aboard(calls, stop)
    and (trip.entries[stop].is_served or (calls[stop].boardings == 0 and calls[stop].exits == 0))
    and (if trip.known_load(stop) is some(load) { aboard(calls, stop + 1) == load })
}

// Whether these calls could really have happened on this trip.
pub spec fn is_balanced(trip: Trip, calls: [Call]) -> Bool {
  calls.size == trip.entries.size
    and (every stop in 0..calls.size { is_possible_at(trip, calls, stop) })
}

pub fn Trip.is_balanced_by(self, calls: [Call]) -> Bool {
  proved require @entries.size <= max_stops
  claim result == is_balanced(self, calls)

  if calls.size != @entries.size { return false }
  for stop, call in calls {
    if call.exits > arriving(calls, stop) { return false }
    if not @entries[stop].is_served and call != nobody { return false }
    if @known_load(stop) is some(load) and leaving(calls, stop) != load { return false }
  }

  true
}
