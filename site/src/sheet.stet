// The planner's sheet: a line's stops in one direction, and the trips that were counted along it.
// It holds only what was typed. Corrections are worked out from it, and aren't kept in it.
import json { Json }
import ./measure { Measure }
import ./service { Service }
import ./trip { Count, Entry, Trip }

// These keep the grid quick to draw.
pub const max_stops = 60
pub const max_trips = 60

// How many riders a tram has room for.
pub type Capacity = Int where 1 <= it <= 999, "A tram's capacity is a whole number from 1 to 999."

pub const usual_capacity = 150

pub type Sheet {
  pub name: Text,
  pub capacity: Capacity,
  pub readonly stops: List<Text>,
  pub readonly trips: List<Trip>,
}
  claim 2 <= @stops.size <= max_stops and 1 <= @trips.size <= max_trips
  claim every trip in @trips { trip.entries.size == @stops.size }

pub Sheet is Json

pub type Misfit = stop_count | trip_count | ragged_trip

pub fn Sheet.new(name: Str, stops: [Text], trips: [Trip]) -> Sheet {
  claim succeeds
    == (2 <= stops.size <= 60
      and 1 <= trips.size <= 60
      and (every trip in trips { trip.entries.size == stops.size }))
  claim if succeeds { result.stops == stops and result.trips == trips }

  if stops.size < 2 or stops.size > max_stops { fail Misfit.stop_count }
  if trips.is_empty() or trips.size > max_trips { fail Misfit.trip_count }
  if trips.any(trip => trip.entries.size != stops.size) { fail Misfit.ragged_trip }
  Sheet { name, capacity: usual_capacity, stops, trips }
}

// A sheet with one trip to fill in.
pub fn Sheet.blank(name: Str, stops: [Text]) -> Sheet {
  if stops.size < 2 { fail Misfit.stop_count }
  Sheet(name, stops, [blank_trip("Trip 1", stops.size)])
}

fn blank_trip(name: Str, stops: Size) -> Trip {
  require stops >= 2

  Trip { name, entries: List.filled(stops, Entry {}) }
}

// A name may be left blank, so anything that speaks of a stop or a trip uses these.
pub fn Sheet.stop_name(self, stop: Size) -> Text {
  if @stops[stop].is_blank() { "Stop {stop + 1}" } else { @stops[stop] }
}

pub fn Sheet.trip_name(self, trip: Size) -> Text {
  if @trips[trip].name.is_blank() { "Trip {trip + 1}" } else { @trips[trip].name }
}

// The positions of the trips that estimates may be drawn from. An unfinished trip can't be used,
// since it isn't known where its last riders got off.
pub fn Sheet.usable_trips(self) -> List<Size> {
  claim every at, trip in @trips {
    result.has(at) == (trip.is_complete() and not trip.is_left_out)
  }

  // No trip is counted twice.
  claim result.size <= @trips.size
  claim every later, at in result {
    at < @trips.size and (every earlier in 0..later { result[earlier] < at })
  }

  var usable = List<Size>()
  for at, trip in @trips {
    if trip.is_complete() and not trip.is_left_out { usable.push(at) }
  }

  usable
}

// Where a count is in the sheet.
pub data Address { trip: Size, stop: Size, measure: Measure }

// Boardings and exits can be typed at any stop, but not every stop takes a head count.
pub fn Sheet.has(self, address: Address) -> Bool {
  claim result
    == (address.trip < @trips.size
      and address.stop < @stops.size
      and (address.measure != :head_count or @trips[address.trip].takes_head_count(address.stop)))

  if address.trip >= @trips.size or address.stop >= @stops.size { return false }
  address.measure != :head_count or @trips[address.trip].takes_head_count(address.stop)
}

pub fn Sheet.count_at(self, address: Address) -> Count? {
  require address.trip < @trips.size and address.stop < @stops.size
  claim never panics

  address.measure.in_entry(@trips[address.trip].entries[address.stop])
}

// Whether all that isn't a stop or a count is the same, such as which trips are left out.
pub spec fn Sheet.has_the_settings_of(self, other: Sheet) -> Bool {
  @name == other.name
    and @capacity == other.capacity
    and @trips.size == other.trips.size
    and (every at, trip in @trips {
      trip.name == other.trips[at].name and trip.is_left_out == other.trips[at].is_left_out
    })
}

pub spec fn Sheet.differs_only_in_counts_from(self, other: Sheet) -> Bool {
  @stops == other.stops
    and @has_the_settings_of(other)
    and (every at, trip in @trips {
      every stop, entry in trip.entries {
        entry.is_served == other.trips[at].entries[stop].is_served
      }
    })
}

pub fn Sheet.write(edit self, address: Address, count: Count?) {
  require @has(address)
  claim @differs_only_in_counts_from(old self)
  claim @count_at(address) == count
  claim every other: Address {
    if other != address and other.trip < @trips.size and other.stop < @stops.size {
      @count_at(other) == old @count_at(other)
    }
  }

  var entry = copy @trips[address.trip].entries[address.stop]
  address.measure.write(edit entry, count)
  @trips[address.trip].entries[address.stop] = entry
}

pub fn Sheet.rename_stop(edit self, stop: Size, name: Str) {
  claim @trips == old @trips and @stops == (old @stops).with_item_at(stop, name)

  @stops[stop] = name
}

pub fn Sheet.rename_trip(edit self, trip: Size, name: Str) {
  claim has_same_counts(self, old self)
  claim @trips == (old @trips).with_item_at(trip, Trip { ..(old @trips)[trip], name })

  @trips[trip].name = name
}

pub fn Sheet.set_left_out(edit self, trip: Size, is_left_out: Bool) {
  claim has_same_counts(self, old self)
  claim @trips == (old @trips).with_item_at(trip, Trip { ..(old @trips)[trip], is_left_out })

  @trips[trip].is_left_out = is_left_out
}

// It fails with a Flaw, and then changes nothing.
pub fn Sheet.choose_stops(edit self, trip: Size, service: Service) {
  require trip < @trips.size and service.last < @stops.size
  claim succeeds
    == (service.first < service.last
      and (every stop, entry in (old @trips)[trip].entries {
        entry.head_count is none or (service.has(stop) and stop != service.last)
      }))

  claim if fails { identical(self, old self) }
  claim @stops == old @stops and @has_the_settings_of(old self)
  claim every at, was in old @trips { at == trip or @trips[at] == was }
  claim if succeeds {
    every stop, entry in @trips[trip].entries { entry.is_served == service.has(stop) }
  }

  // No count is changed, or left where the grid has no field for it.
  claim every address: Address {
    if (old self).has(address) {
      @count_at(address) == old @count_at(address) and (@count_at(address) is none or @has(address))
    }
  }

  @trips[trip] = service.given_to(@trips[trip])
}

spec fn has_same_counts(a: Sheet, b: Sheet) -> Bool {
  a.trips.size == b.trips.size
    and (every at, trip in a.trips { trip.entries == b.trips[at].entries })
}

pub fn Sheet.add_trip(edit self) {
  require @trips.size < max_trips
  claim @trips.size == old @trips.size + 1 and (old @trips).is_prefix_of(@trips)
  claim every entry in @trips[@trips.size - 1].entries {
    entry.is_served and not entry.has_a_count()
  }

  var number = @trips.size + 1
  while @trips.any(trip => trip.name == "Trip {number}") { number += 1 }
  @trips.push(blank_trip("Trip {number}", @stops.size))
}

pub fn Sheet.remove_trip(edit self, trip: Size) {
  require trip < @trips.size and @trips.size > 1
  claim @trips == (old @trips).without(trip)

  _ = @trips.remove(trip)
}

// Adds a stop with no name and no counts, which then has this position along the line.
pub fn Sheet.insert_stop(edit self, stop: Size) {
  require stop <= @stops.size < max_stops
  claim @trips.size == old @trips.size
  claim every at, was in old @trips { @trips[at].entries.without(stop) == was.entries }
  claim every trip in @trips { not trip.entries[stop].has_a_count() }
  claim every at, was in old @trips {
    @trips[at].entries[stop].is_served
      == ((stop == 0 or was.entries[stop - 1].is_served)
        and (stop == was.entries.size or was.entries[stop].is_served))
  }

  claim @stops.without(stop) == old @stops
  claim @has_the_settings_of(old self)

  @stops.insert(stop, "")
  @trips = @trips.map(trip => with_stop(trip, stop))
}

// A trip serves a new stop if it serves each stop next to it.
fn with_stop(take trip: Trip, stop: Size) -> Trip {
  neighbors = trip.entries[max(stop, 1) - 1..min(stop + 1, trip.entries.size)]
  is_served = neighbors.all(entry => entry.is_served)
  trip.entries.insert(stop, Entry { is_served })
  trip
}

// The positions of the trips that would serve fewer than two stops without this one.
pub fn Sheet.trips_needing(self, stop: Size) -> List<Size> {
  require stop < @stops.size
  claim every at in result { at < @trips.size }
  claim every at, trip in @trips {
    result.has(at) == (trip.entries.without(stop).count(entry => entry.is_served) < 2)
  }

  var needing = List<Size>()
  for at, trip in @trips {
    if trip.entries[stop].is_served and trip.entries.count(entry => entry.is_served) == 2 {
      needing.push(at)
    }
  }

  needing
}

// Whether removing this stop would lose anything that was counted.
pub fn Sheet.has_counts_at(self, stop: Size) -> Bool {
  require stop < @stops.size

  @trips.any(trip => {
    if not trip.entries[stop].is_blank() { return true }
    stop == trip.last_stop()
      and trip.entries[..stop].last_where(entry => entry.is_served) is some(before)
      and before.head_count is not none
  })
}

// If it's a trip's last stop, the head count at that trip's new last stop goes too.
pub fn Sheet.remove_stop(edit self, stop: Size) {
  require stop < @stops.size and @stops.size > 2 and @trips_needing(stop).is_empty()
  claim @trips.size == old @trips.size and @stops == (old @stops).without(stop)
  claim @has_the_settings_of(old self)
  claim every at, was in old @trips {
    (kept, last) = (was.entries.without(stop), @trips[at].last_stop())
    if stop == was.last_stop() {
      @trips[at].entries == kept.with_item_at(last, Entry { ..kept[last], head_count: none })
    } else {
      @trips[at].entries == kept
    }
  }

  // The page asks first if, and only if, a count would be lost.
  claim (old self).has_counts_at(stop) == (any at, was in old @trips {
    was.entries[stop].has_a_count() or @trips[at].entries != was.entries.without(stop)
  })

  _ = @stops.remove(stop)
  @trips = @trips.map(trip => without_stop(trip, stop))
}

fn without_stop(trip: Trip, stop: Size) -> Trip {
  var entries = trip.entries
  _ = entries.remove(stop)
  last = entries.find_last_where(entry => entry.is_served) else panic("two stops are still served")
  entries[last].head_count = none
  Trip { ..trip, entries }
}
