// Finds where the line is most crowded. Stretch n runs from stop n to the next.
import ./choice { Choice }
import ./repair { Repair, is_empty_beyond_its_ends, max_load }
import ./sheet { max_stops, max_trips }
import ./trip { Call, aboard, leaving }

// The riders on each stretch.
pub fn loads(calls: [Call]) -> List<Int> {
  require calls.size >= 2
  proved require calls.size <= max_stops
  claim never panics
  claim result.size == calls.size - 1
  claim every stretch, load in result { load == aboard(calls, stretch + 1) }

  List.filled_by(calls.size - 1, stretch => leaving(calls, stretch))
}

// The riders on a stretch over all the chosen trips, and how many of those trams run over it.
pub data Traffic { stretch: Size, riders: Int, trams: Size }
  where 0 <= riders <= max_load * max_trips and trams <= max_trips

pub fn traffic(choice: Choice) -> List<Traffic> {
  claim never panics
  claim result.size == choice.stops - 1
  claim every stretch, found in result {
    found.stretch == stretch
      and found.riders == choice.repairs.sum(repair => aboard(repair.calls, stretch + 1))
      and found.trams == choice.repairs.count(repair => repair.trip.runs_over(stretch))
  }

  // Nobody rides where no tram runs, so leaving such a stretch out hides no crowd.
  claim every found in result { found.trams > 0 or found.riders == 0 }

  List.filled_by(choice.stops - 1, stretch => traffic_on(choice, stretch))
}

fn traffic_on(choice: Choice, stretch: Size) -> Traffic {
  require stretch < choice.stops - 1

  var riders = 0, trams: Size = 0
  for done, repair in choice.repairs {
    invariant riders == choice.repairs[..done].sum(earlier => aboard(earlier.calls, stretch + 1))
    invariant trams == choice.repairs[..done].count(earlier => earlier.trip.runs_over(stretch))
    invariant 0 <= riders <= max_load * trams and trams <= done

    proof is_empty_beyond_its_ends(repair, stretch + 1)
    riders += leaving(repair.calls, stretch)
    if repair.trip.runs_over(stretch) { trams += 1 }
  }

  Traffic { stretch, riders, trams }
}

// Whether there are more riders per tram on `a`, with nothing rounded.
spec fn is_more_crowded(a: Traffic, b: Traffic) -> Bool { a.riders * b.trams > b.riders * a.trams }

// The stretch with the most riders per tram. If several tie, it's the first of them.
pub fn most_crowded(stretches: [Traffic]) -> Traffic? {
  claim never panics
  claim (result is none) == (every other in stretches { other.trams == 0 })
  claim if result is some(found) {
    found.trams > 0
      and (any position, same in stretches {
        same == found
          and (every at, other in stretches {
            other.trams == 0
              or (if at < position {
                is_more_crowded(found, other)
              } else {
                not is_more_crowded(other, found)
              })
          })
      })
  }

  var best: Traffic? = none
  for next in stretches {
    if next.trams == 0 { continue }
    if best is some(found) and next.riders * found.trams <= found.riders * next.trams { continue }
    best = next
  }

  best
}

// The riders per tram, to the nearest tenth. A half is rounded up.
pub fn Traffic.tenths_a_tram(self) -> Int {
  require @trams > 0
  claim (2 * result - 1) * @trams <= 20 * @riders < (2 * result + 1) * @trams

  (20 * @riders + @trams) / (2 * @trams)
}

pub data Peak { stretch: Size, load: Int }

// The stretch on which a trip has the most riders. If several tie, it's the first of them.
pub fn peak(calls: [Call]) -> Peak {
  require calls.size >= 2
  proved require calls.size <= max_stops
  claim never panics
  claim result.stretch < calls.size - 1 and result.load == aboard(calls, result.stretch + 1)
  claim every stop in 1..calls.size { aboard(calls, stop) <= result.load }
  claim every stop in 1..=result.stretch { aboard(calls, stop) < result.load }

  var best = Peak { stretch: 0, load: leaving(calls, 0) }
  for stretch in 1..calls.size - 1 {
    load = leaving(calls, stretch)
    if load > best.load { best = Peak { stretch, load } }
  }

  best
}

// The trip that carried the most riders at once, and where. `trip` is its position in `repairs`.
pub data Fullest { trip: Size, peak: Peak }

pub fn fullest(repairs: [Repair]) -> Fullest? {
  claim never panics
  claim (result is none) == repairs.is_empty()
  claim if result is some(found) {
    found.trip < repairs.size
      and found.peak.stretch < repairs[found.trip].calls.size - 1
      and found.peak.load == aboard(repairs[found.trip].calls, found.peak.stretch + 1)
      and (every repair in repairs {
        every stop in 1..repair.calls.size { aboard(repair.calls, stop) <= found.peak.load }
      })
  }

  if repairs.is_empty() { return none }
  var best = Fullest { trip: 0, peak: peak(repairs[0].calls) }
  for trip, repair in repairs {
    found = peak(repair.calls)
    if found.load > best.peak.load { best = Fullest { trip, peak: found } }
  }

  best
}
