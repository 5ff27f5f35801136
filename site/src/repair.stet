// The corrections that the page proposes for a trip. They're kept beside its counts, and never
// written into them.
import ./balance {
  balance, changes, changes_at, changes_before, changes_only_grow, is_smallest,
  leaves_balanced_counts_alone, riders_changed,
}
import ./measure { Measure }
import ./sheet { max_stops }
import ./spread { spread }
import ./trip { Call, Count, Trip, aboard, is_balanced, max_count }

// No repair has a load beyond this, which is what keeps the later sums from overflowing.
pub const max_load = 4 * max_count * max_stops

// Only `repair` makes one, so whatever has a Repair can rely on these claims.
pub type Repair { pub readonly trip: Trip, pub readonly calls: List<Call> }
  claim is_balanced(@trip, @calls)
  claim is_smallest(@trip, @calls)
  claim if is_balanced(@trip, @trip.calls()) { @calls == @trip.calls() }
  claim @calls.size <= max_stops and changes_before(@trip, @calls, @calls.size) <= max_load
  claim every stop in 0..=@calls.size { 0 <= aboard(@calls, stop) <= max_load }
  claim every call in @calls { call.boardings <= max_load and call.exits <= max_load }

pub fn repair(trip: Trip) -> Repair {
  proved require trip.entries.size <= max_stops
  claim never panics
  claim terminates
  claim result.trip == trip

  (fair, plain) = (spread(trip), balance(trip))
  is_as_good = trip.is_balanced_by(fair) and changes(trip, fair) <= changes(trip, plain)
  calls = if is_as_good { fair } else { plain }
  prove if is_balanced(trip, trip.calls()) { calls == trip.calls() } by {
    leaves_balanced_counts_alone(trip, calls)
  }

  prove every stop in 0..=calls.size { aboard(calls, stop) <= max_load } by {
    load_is_counted_or_added(trip, calls, stop)
    changes_only_grow(trip, calls, stop, calls.size)
  }

  Repair { trip, calls }
}

proof fn load_is_counted_or_added(trip: Trip, calls: [Call], stop: Int) {
  require 0 <= stop <= calls.size == trip.entries.size
  claim aboard(calls, stop) <= max_count * stop + changes_before(trip, calls, stop)

  if stop > 0 { load_is_counted_or_added(trip, calls, stop - 1) }
}

// Repairs each trip. A keystroke only changes one, so the others' earlier repairs are used again.
pub fn repair_all(trips: [Trip], earlier: [Repair]) -> List<Repair> {
  proved require every trip in trips { trip.entries.size <= max_stops }
  claim never panics
  claim terminates
  claim result.size == trips.size
  claim every at, repaired in result { repaired.trip == trips[at] }

  var repairs = List<Repair>()
  for at, trip in trips { repairs.push(repair_again(trip, at, earlier)) }
  repairs
}

// Repairs the trip at this position in a sheet, unless that's been done already.
pub fn repair_again(trip: Trip, at: Size, earlier: [Repair]) -> Repair {
  proved require trip.entries.size <= max_stops
  claim never panics
  claim terminates
  claim result.trip == trip

  if at < earlier.size and earlier[at].trip == trip { earlier[at] } else { repair(trip) }
}

// How many boardings and exits are added or taken away.
pub fn Repair.size(self) -> Int {
  claim result == changes_before(@trip, @calls, @calls.size)

  // The page says "Balances" of just those trips that do.
  claim result >= 0 and (result == 0) == is_balanced(@trip, @trip.calls())

  changes(@trip, @calls)
}

// Whether the repair is so large that a slip in typing is likelier than a slip in counting. That's
// taken to be at least five riders, and over a tenth of those who boarded.
pub fn Repair.is_doubtful(self) -> Bool {
  claim never panics
  claim terminates
  spec boarded = @calls.sum(call => Int(call.boardings))
  claim result == (changes_before(@trip, @calls, @calls.size) > max(4, boarded / 10))

  // A count can't be moved far without a warning, and counts that balance never get one.
  claim result
    or (every stop, call in @calls {
      changes_at(@trip.entries[stop], call) <= max(4, boarded / 10)
    })

  claim not (result and is_balanced(@trip, @trip.calls()))

  @size() >= 5 and @size() * 10 > @calls.sum(call => Int(call.boardings))
}

pub data Correction { stop: Size, measure: Measure, counted: Count?, corrected: Size }

spec fn Repair.makes(self, correction: Correction) -> Bool {
  if correction.stop >= @calls.size { return false }
  (entry, call) = (@trip.entries[correction.stop], @calls[correction.stop])
  riders_changed(correction.counted, correction.corrected) > 0 and match correction.measure {
    :boardings => correction.counted == entry.boardings and correction.corrected == call.boardings
    :exits => correction.counted == entry.exits and correction.corrected == call.exits
    :head_count => false
  }
}

// The counts that the repair changes, in order along the line.
pub fn Repair.corrections(self) -> List<Correction> {
  claim every listed in result { @makes(listed) }
  claim every made: Correction {
    if @makes(made) { result.has(made) }
  }

  // So the size that the page gives is the sum of the corrections that it lists.
  claim result.sum(listed => riders_changed(listed.counted, listed.corrected))
    == changes_before(@trip, @calls, @calls.size)

  var found = List<Correction>()
  for stop, call in @calls {
    for (measure, corrected) in [(Measure.boardings, call.boardings), (Measure.exits, call.exits)] {
      counted = measure.in_entry(@trip.entries[stop])
      if corrected != (counted else 0) {
        found.push(Correction { stop, measure, counted, corrected })
      }
    }
  }

  found
}

// A tram is empty until its first stop, and a complete one is again from its last.
pub proof fn is_empty_beyond_its_ends(repair: Repair, stop: Int) {
  require 0 <= stop <= repair.calls.size

  (trip, calls) = (repair.trip, repair.calls)
  claim if stop <= trip.first_stop() or (stop > trip.last_stop() and trip.is_complete()) {
    aboard(calls, stop) == 0
  }

  if stop > 0 { is_empty_beyond_its_ends(repair, stop - 1) }
}

// The brief's rules, in its own terms.
pub proof fn keeps_the_rules(repair: Repair) {
  (entries, calls) = (repair.trip.entries, repair.calls)
  claim every stop in 0..=calls.size { aboard(calls, stop) >= 0 }
  claim if entries[repair.trip.last_stop()].exits is not none {
    calls.sum(call => Int(call.boardings)) == calls.sum(call => Int(call.exits))
  }

  claim every stop, entry in entries {
    entry.is_served or (calls[stop].boardings == 0 and calls[stop].exits == 0)
  }

  claim every stop, entry in entries {
    if entry.head_count is some(heads) { aboard(calls, stop + 1) == heads }
  }

  is_empty_beyond_its_ends(repair, calls.size)
}

// The page and the download stop at `stops_counted`. That hides no correction, and no load that
// differs from the last one shown.
pub proof fn corrects_nothing_further_on(repair: Repair) {
  (trip, calls, shown) = (repair.trip, repair.calls, repair.trip.stops_counted())
  claim every stop in shown..calls.size { calls[stop].boardings == 0 and calls[stop].exits == 0 }

  claim every stop in shown..=calls.size { aboard(calls, stop) == aboard(calls, shown) }

  // Otherwise this would be a smaller repair.
  rival = calls[..shown] + trip.calls()[shown..]
  prove every stop in 0..=calls.size { aboard(rival, stop) == aboard(calls, min(stop, shown)) }
  prove is_balanced(trip, rival)
  prove every stop in 0..=calls.size {
    changes_before(trip, rival, stop) == changes_before(trip, calls, min(stop, shown))
  }

  prove changes_before(trip, calls, calls.size) <= changes_before(trip, calls, shown)
  prove every stop in shown..calls.size { changes_at(trip.entries[stop], calls[stop]) == 0 } by {
    changes_only_grow(trip, calls, shown, stop)
    changes_only_grow(trip, calls, stop + 1, calls.size)
  }
}
