// The parts of a rider that figures.stet counts, and how nearly they add up at each stop. Like
// exact.stet, this is only here for claims.
import ../repair { Repair }
import ../trip { Call, aboard }

// What falls to these riders, rounded down.
pub spec fn share_of(parts: Int, riders: Int, load: Int) -> Int {
  if load <= 0 { 0 } else { parts * riders / load }
}

// The parts of those who boarded at `from` that are aboard as the tram reaches a stop.
pub spec fn parts_aboard(calls: [Call], from: Int, stop: Int, per_rider: Int) -> Int {
  require 0 <= from and stop <= calls.size

  if stop <= from { return 0 }
  if stop == from + 1 { return calls[from].boardings * per_rider }
  load = aboard(calls, stop - 1)
  share_of(parts_aboard(calls, from, stop - 1, per_rider), load - calls[stop - 1].exits, load)
}

pub spec fn parts_on_trip(calls: [Call], from: Int, to: Int, per_rider: Int) -> Int {
  if from < 0 or to < 0 or to >= calls.size { return 0 }
  share_of(parts_aboard(calls, from, to, per_rider), calls[to].exits, aboard(calls, to))
}

pub spec fn parts_between(repairs: [Repair], from: Int, to: Int, per_rider: Int) -> Int {
  repairs.sum(repair => parts_on_trip(repair.calls, from, to, per_rider))
}

// The parts that board at a stop never come to more than its boardings.
pub proof fn parts_fit_boardings(repairs: [Repair], from: Int, stops: Int, per_rider: Int) {
  require 0 <= from < stops and per_rider > 0
  require every repair in repairs { repair.calls.size == stops }
  claim range_list(0, stops).sum(to => parts_between(repairs, from, to, per_rider))
    <= repairs.sum(repair => Int(repair.calls[from].boardings)) * per_rider

  if repairs.last() is some(last) {
    earlier = repairs[..repairs.size - 1]
    parts_fit_boardings(earlier, from, stops, per_rider)
    no_part_is_gained(last, from, stops, per_rider)
    prove every stop in 0..=stops {
      range_list(0, stop).sum(to => parts_between(repairs, from, to, per_rider))
        == range_list(0, stop).sum(to => parts_between(earlier, from, to, per_rider))
          + range_list(0, stop).sum(to => parts_on_trip(last.calls, from, to, per_rider))
    }
  }
}

proof fn no_part_is_gained(repair: Repair, from: Int, stop: Int, per_rider: Int) {
  require 0 <= from < repair.calls.size and 0 <= stop <= repair.calls.size and per_rider > 0

  calls = repair.calls
  claim parts_aboard(calls, from, stop, per_rider) >= 0
  claim range_list(0, stop).sum(to => parts_on_trip(calls, from, to, per_rider))
      + parts_aboard(calls, from, stop, per_rider)
    <= (if stop > from { calls[from].boardings * per_rider } else { 0 })

  if stop > 0 {
    last = stop - 1
    no_part_is_gained(repair, from, last, per_rider)
    shares_fit(parts_aboard(calls, from, last, per_rider), calls[last].exits, aboard(calls, last))
  }
}

proof fn shares_fit(parts: Int, riders: Int, load: Int) {
  require parts >= 0 and 0 <= riders <= load
  claim share_of(parts, riders, load) >= 0 and share_of(parts, load - riders, load) >= 0
  claim share_of(parts, riders, load) + share_of(parts, load - riders, load) <= parts
}

// The parts that get off at a stop come to its exits, or to a little less.
pub proof fn parts_fill_exits(repairs: [Repair], to: Int, stops: Int, per_rider: Int) {
  require 0 <= to < stops and per_rider > 0
  require every repair in repairs { repair.calls.size == stops }

  exits = repairs.sum(repair => Int(repair.calls[to].exits))
  claim exits * per_rider - repairs.size * stops * stops
    <= range_list(0, stops).sum(from => parts_between(repairs, from, to, per_rider))
    <= exits * per_rider

  if repairs.last() is some(last) {
    earlier = repairs[..repairs.size - 1]
    parts_fill_exits(earlier, to, stops, per_rider)
    parts_fill_the_tram(last, to, per_rider)
    sharing_loses_little(last, to, last.calls[to].exits, per_rider, to * stops)
    prove every stop in 0..=stops {
      range_list(0, stop).sum(from => parts_between(repairs, from, to, per_rider))
        == range_list(0, stop).sum(from => parts_between(earlier, from, to, per_rider))
          + parts_shared(last.calls, stop, to, last.calls[to].exits, per_rider)
    }

    prove to * stops + stops <= stops * stops
  }
}

// The parts aboard as the tram reaches a stop, of those that boarded before `origins`.
spec fn parts_from(calls: [Call], origins: Int, stop: Int, per_rider: Int) -> Int {
  range_list(0, origins).sum(from => parts_aboard(calls, from, stop, per_rider))
}

// What falls to some of the riders aboard, of those parts.
spec fn parts_shared(calls: [Call], origins: Int, stop: Int, riders: Int, per_rider: Int) -> Int {
  range_list(0, origins)
    .sum(from => share_of(parts_aboard(calls, from, stop, per_rider), riders, aboard(calls, stop)))
}

// Each origin loses less than a part at each stop.
proof fn parts_fill_the_tram(repair: Repair, stop: Int, per_rider: Int) {
  require 0 <= stop < repair.calls.size and per_rider > 0

  calls = repair.calls
  claim aboard(calls, stop) * per_rider - stop * calls.size
    <= parts_from(calls, calls.size, stop, per_rider)
    <= aboard(calls, stop) * per_rider

  if stop > 0 {
    last = stop - 1
    staying = aboard(calls, last) - calls[last].exits
    parts_fill_the_tram(repair, last, per_rider)
    sharing_loses_little(repair, last, staying, per_rider, last * calls.size)
    prove every origins in 0..=calls.size {
      parts_from(calls, origins, stop, per_rider)
        == parts_shared(calls, origins, last, staying, per_rider)
          + (if origins > last { calls[last].boardings * per_rider } else { 0 })
    }

    prove aboard(calls, stop) == staying + calls[last].boardings
  }
}

proof fn sharing_loses_little(repair: Repair, stop: Int, riders: Int, per_rider: Int, lost: Int) {
  (calls, stops) = (repair.calls, repair.calls.size)

  require 0 <= stop < stops and 0 <= riders <= aboard(calls, stop) and per_rider > 0 and lost >= 0
  require aboard(calls, stop) * per_rider - lost
    <= parts_from(calls, stops, stop, per_rider)
    <= aboard(calls, stop) * per_rider

  claim riders * per_rider - lost - stops
    <= parts_shared(calls, stops, stop, riders, per_rider)
    <= riders * per_rider

  if aboard(calls, stop) > 0 {
    each_share_is_near(repair, stops, stop, riders, per_rider)
    scales_down(
      parts_from(calls, stops, stop, per_rider),
      parts_shared(calls, stops, stop, riders, per_rider),
      riders,
      aboard(calls, stop),
      per_rider,
      lost,
      stops,
    )
  }
}

proof fn scales_down(
  parts: Int,
  shared: Int,
  riders: Int,
  load: Int,
  per_rider: Int,
  lost: Int,
  stops: Int,
) {
  require 0 <= riders <= load and load > 0 and lost >= 0
  require load * per_rider - lost <= parts <= load * per_rider
  require shared * load <= parts * riders <= (shared + stops) * load
  claim riders * per_rider - lost - stops <= shared <= riders * per_rider
}

proof fn each_share_is_near(repair: Repair, origins: Int, stop: Int, riders: Int, per_rider: Int) {
  (calls, load) = (repair.calls, aboard(repair.calls, stop))

  require 0 <= origins <= calls.size and 0 <= stop < calls.size and per_rider > 0
  require riders >= 0 and load > 0

  shared = parts_shared(calls, origins, stop, riders, per_rider)
  claim shared * load
    <= parts_from(calls, origins, stop, per_rider) * riders
    <= (shared + origins) * load

  if origins > 0 {
    each_share_is_near(repair, origins - 1, stop, riders, per_rider)
    no_part_is_gained(repair, origins - 1, stop, per_rider)
  }
}
