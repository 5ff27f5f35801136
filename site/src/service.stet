// The stops that a trip serves, as the planner picks them.
import ./trip { Entry, Trip, flaw_in }

// Only a stop between the first and the last can be skipped, so any other in `skipped` is ignored.
pub data Service { first: Size, last: Size, skipped: List<Size> }

pub fn Service.has(self, stop: Size) -> Bool {
  claim if stop < @first or stop > @last { not result }
  claim if @first < stop < @last { result == not @skipped.has(stop) }
  claim if @first < @last and (stop == @first or stop == @last) { result }

  @first <= stop <= @last and (stop == @first or stop == @last or not @skipped.has(stop))
}

pub fn Service.of(trip: Trip) -> Service {
  claim result.first == trip.first_stop() and result.last == trip.last_stop()
  claim every stop, entry in trip.entries { result.has(stop) == entry.is_served }
  claim every stop in result.skipped { result.first < stop < result.last }

  (first, last) = (trip.first_stop(), trip.last_stop())
  var skipped = List<Size>()
  for stop in first + 1..last {
    if not trip.entries[stop].is_served { skipped.push(stop) }
  }

  Service { first, last, skipped }
}

// The trip with these stops, and with every count that it had. It fails with a Flaw.
pub fn Service.given_to(self, trip: Trip) -> Trip {
  require @last < trip.entries.size
  claim succeeds
    == (@first < @last
      and (every stop, entry in trip.entries {
        entry.head_count is none or (@has(stop) and stop != @last)
      }))

  claim if succeeds {
    result.name == trip.name
      and result.is_left_out == trip.is_left_out
      and result.entries.size == trip.entries.size
      and (every stop, was in trip.entries {
        result.entries[stop] == Entry { ..was, is_served: @has(stop) }
      })
  }

  entries =
    List.filled_by(trip.entries.size, stop => Entry { ..trip.entries[stop], is_served: @has(stop) })
  prove @first >= @last or (entries[@first].is_served and entries[@last].is_served)
  if flaw_in(entries) is some(flaw) { fail flaw }
  Trip { ..trip, entries }
}
