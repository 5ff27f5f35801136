// Shares a trip's corrections out fairly. A counter is likelier to miss one rider in thirty than
// one in three, so each rider goes to the count that can best hide them, much as seats are shared
// among parties. It's only proved to give some answer, which repair.stet checks.
import ./sheet { max_stops }
import ./trip { Call, Count, Trip, max_count }

// One count, of either boardings or exits. Along a trip they alternate, starting with exits. At a
// stop that isn't served, both have no riders and take no correction.
data Tally { counted: Count?, riders: Int, is_boarding: Bool, is_served: Bool }

// A blank was never counted, so it takes a correction before any count does.
const blank_weight = 1_000_000_000

fn Tally.new(counted: Count?, is_boarding: Bool, is_served: Bool) -> Tally {
  Tally { counted, riders: if is_served { counted else 0 } else { 0 }, is_boarding, is_served }
}

fn Tally.effect(self) -> Int {
  if @is_boarding { @riders } else { -@riders }
}

// What this count would be if it were to change the load after it by `step`.
fn Tally.shifted(self, step: Int) -> Int {
  @riders + (if @is_boarding { step } else { -step })
}

// The lower this is, the easier it is to believe that the count is out by one more rider.
fn Tally.strain(self) -> F64 {
  weight = @counted.map(count => 2 * count + 1) else blank_weight
  F64(2 * (@riders - (@counted else 0)).abs() + 1) / F64(weight)
}

// Loose limits on a load and on a count, which show that nothing here overflows.
const far = max_count * (max_stops + 1)
const most_riders = 4 * far * (max_stops + 1)

spec fn are_within(tallies: [Tally], most: Int) -> Bool {
  tallies.size <= 2 * max_stops and (every tally in tallies { 0 <= tally.riders <= most })
}

// Whether one of the counts at the latest stop can change the load at the end by `riders`. Exits
// can always be raised, and so can boardings.
spec fn can_give_way(tallies: [Tally], riders: Int) -> Bool {
  last = tallies.last() else return false
  if not last.is_served { return false }
  if last.is_boarding {
    tallies.size >= 2
      and not tallies[tallies.size - 2].is_boarding
      and tallies[tallies.size - 2].is_served
  } else {
    0 <= riders <= last.riders
  }
}

// Changes the load at the end of these counts from `load` to `target`, a rider at a time.
fn steer(edit tallies: [Tally], load: Int, target: Int) {
  proved require -far <= load <= far and 0 <= target <= far and can_give_way(tallies, target - load)
  proved require are_within(tallies, most_riders - 2 * far)
  claim never panics
  claim every at, tally in tallies { 0 <= tally.riders <= (old tallies)[at].riders + 2 * far }

  step = if target > load { 1 } else { -1 }
  for moved in 0..(target - load).abs() {
    invariant every at, tally in tallies { 0 <= tally.riders <= (old tallies)[at].riders + moved }
    invariant can_give_way(tallies, target - load - moved * step)

    edit tally = tallies[easiest(tallies, load + moved * step, step)]
    tally.riders = tally.shifted(step)
  }
}

// Finds the count that can best change the load at the end by `step`. Of equals, it's the latest.
fn easiest(tallies: [Tally], end_load: Int, step: Int) -> Size {
  proved require are_within(tallies, most_riders) and -far <= end_load <= far
  proved require (step == 1 or (step == -1 and end_load > 0)) and can_give_way(tallies, step)
  claim never panics
  claim result < tallies.size and tallies[result].shifted(step) >= 0

  var best: Size? = none, least_strain = 0.0, load = end_load
  for at, tally in reverse tallies {
    invariant load.abs() <= far + (tallies.size - at) * most_riders
    invariant if best is none {
      at >= tallies.size - 1
        and load == end_load
        and (at == tallies.size or tallies[at].shifted(step) < 0)
    }

    // A rider can't be taken off before a point at which the tram is empty.
    if step < 0 and load == 0 { break }
    can_shift = tally.is_served and tally.shifted(step) >= 0
    if can_shift and (best is none or tally.strain() < least_strain) {
      (best, least_strain) = (at, tally.strain())
    }

    load -= tally.effect()
  }

  best else panic("one of the counts at the latest stop can always give way")
}

pub fn spread(trip: Trip) -> List<Call> {
  proved require trip.entries.size <= max_stops
  claim never panics
  claim result.size == trip.entries.size

  // A known load settles all the counts before it, so only those from `open` on may change.
  var tallies = List<Tally>(), open: Size = 0, load = 0
  for stop, entry in trip.entries {
    invariant tallies.size == 2 * stop and open <= tallies.size and 0 <= load <= max_count * stop
    invariant are_within(tallies, max_count + stop * 4 * far)

    tallies.push(Tally(entry.exits, false, entry.is_served))
    load -= entry.served_call().exits
    if load < 0 {
      steer(edit tallies[open..], load, 0)
      load = 0
    }

    tallies.push(Tally(entry.boardings, true, entry.is_served))
    load += entry.served_call().boardings
    if trip.known_load(stop) is some(known) {
      steer(edit tallies[open..], load, known)
      (open, load) = (tallies.size, known)
    }
  }

  List.filled_by(trip.entries.size, stop => Call {
    exits: tallies[2 * stop].riders,
    boardings: tallies[2 * stop + 1].riders,
  })
}
