// Finds where the line is most crowded. Stretch n runs from stop n to the next.
import ./repair { Repair }
import ./sheet { max_stops }
import ./trip { Call, aboard, leaving }

// The riders on each stretch.
pub fn loads(calls: [Call]) -> List<Int> {
  require calls.size >= 2
  proved require calls.size <= max_stops
  claim never panics
  claim result.size == calls.size - 1
  claim every stretch, load in result { load == aboard(calls, stretch + 1) }

  List.filled_by(calls.size - 1, stretch => leaving(calls, stretch))
}

pub data Peak { stretch: Size, load: Int }

// The stretch with the most riders. If several tie, it's the first of them.
pub fn peak(calls: [Call]) -> Peak {
  require calls.size >= 2
  proved require calls.size <= max_stops
  claim never panics
  claim result.stretch < calls.size - 1 and result.load == aboard(calls, result.stretch + 1)
  claim every stop in 1..calls.size { aboard(calls, stop) <= result.load }
  claim every stop in 1..=result.stretch { aboard(calls, stop) < result.load }

  var best = Peak { stretch: 0, load: leaving(calls, 0) }
  for stretch in 1..calls.size - 1 {
    load = leaving(calls, stretch)
    if load > best.load { best = Peak { stretch, load } }
  }

  best
}

// The trip that carried the most riders at once, and where. `trip` is its place in `repairs`.
pub data Fullest { trip: Size, peak: Peak }

pub fn fullest(repairs: [Repair]) -> Fullest? {
  claim never panics
  claim (result is none) == repairs.is_empty()
  claim if result is some(found) {
    found.trip < repairs.size
      and found.peak.stretch < repairs[found.trip].calls.size - 1
      and found.peak.load == aboard(repairs[found.trip].calls, found.peak.stretch + 1)
      and (every repair in repairs {
        every stop in 1..repair.calls.size { aboard(repair.calls, stop) <= found.peak.load }
      })
  }

  if repairs.is_empty() { return none }
  var best = Fullest { trip: 0, peak: peak(repairs[0].calls) }
  for trip, repair in repairs {
    found = peak(repair.calls)
    if found.load > best.peak.load { best = Fullest { trip, peak: found } }
  }

  best
}
