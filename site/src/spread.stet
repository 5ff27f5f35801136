// Shares a trip's corrections out fairly. A counter is likelier to miss one rider in thirty than
// one in three, so each rider goes to the count that can best hide them, much as seats are shared
// among parties. Nothing here is trusted: repair.stet checks the answer.
import ./trip { Call, Count, Trip }

// One count, of either boardings or exits. Along a trip they alternate, starting with exits.
data Tally { counted: Count?, riders: Int, is_boarding: Bool }

// A blank was never counted, so it takes a correction before any count does.
const blank_weight = 1_000_000_000

fn Tally.new(counted: Count?, is_boarding: Bool) -> Tally {
  Tally { counted, riders: counted else 0, is_boarding }
}

fn Tally.effect(self) -> Int {
  if @is_boarding { @riders } else { -@riders }
}

// What this count would be if it were to change the load after it by `step`.
fn Tally.shifted(self, step: Int) -> Int {
  @riders + (if @is_boarding { step } else { -step })
}

// The lower this is, the easier it is to believe that the count is out by one more rider.
fn Tally.strain(self) -> F64 {
  weight = @counted.map(count => 2 * count + 1) else blank_weight
  F64(2 * (@riders - (@counted else 0)).abs() + 1) / F64(weight)
}

// Changes the load at the end of these counts from `load` to `target`, a rider at a time.
fn steer(edit tallies: [Tally], load: Int, target: Int) {
  step = if target > load { 1 } else { -1 }
  for moved in 0..(target - load).abs() {
    edit tally = tallies[easiest(tallies, load + moved * step, step)]
    tally.riders = tally.shifted(step)
  }
}

// Finds the count that can best change the load at the end by `step`. Of equals, it's the latest.
fn easiest(tallies: [Tally], end_load: Int, step: Int) -> Size {
  var best: Size? = none, least_strain = 0.0, load = end_load
  for at, tally in reverse tallies {
    // A rider can't be taken off before a point at which the tram is empty.
    if step < 0 and load == 0 { break }
    if tally.shifted(step) >= 0 and (best is none or tally.strain() < least_strain) {
      (best, least_strain) = (at, tally.strain())
    }

    load -= tally.effect()
  }

  best else panic("one of the counts at the latest stop can always give way")
}

pub fn spread(trip: Trip) -> List<Call> {
  // A known load settles all the counts before it, so only those from `open` on may change.
  var tallies = List<Tally>(), open: Size = 0, load = 0
  for stop, entry in trip.entries {
    tallies.push(Tally(entry.exits, false))
    load -= entry.call().exits
    if load < 0 {
      steer(edit tallies[open..], load, 0)
      load = 0
    }

    tallies.push(Tally(entry.boardings, true))
    load += entry.call().boardings
    if trip.known_load(stop) is some(known) {
      steer(edit tallies[open..], load, known)
      (open, load) = (tallies.size, known)
    }
  }

  List.filled_by(trip.entries.size, stop => Call {
    exits: tallies[2 * stop].riders,
    boardings: tallies[2 * stop + 1].riders,
  })
}
