// What the journeys would be if riders could be split. These fractions are too long to work out at
// every keystroke, so they're only here for claims to hold the estimates to.
import ../repair { Repair }
import ../trip { Call, aboard }

pub spec data Fraction { top: Int, bottom: Int } where bottom > 0

pub spec fn Fraction.plus(self, other: Fraction) -> Fraction {
  Fraction { top: @top * other.bottom + other.top * @bottom, bottom: @bottom * other.bottom }
}

// What falls to these riders, if this is shared evenly over a load. An empty tram has nothing to
// share.
pub spec fn Fraction.share(self, riders: Int, load: Int) -> Fraction {
  if load <= 0 { return Fraction { top: 0, bottom: 1 } }
  Fraction { top: @top * riders, bottom: @bottom * load }
}

pub spec fn Fraction.is_within_a_rider_of(self, riders: Int) -> Bool {
  (riders - 1) * @bottom < @top < (riders + 1) * @bottom
}

// How many of those who boarded at `from` are aboard as the tram reaches a later stop.
pub spec fn still_aboard(calls: [Call], from: Int, stop: Int) -> Fraction {
  require 0 <= from < stop <= calls.size

  if stop == from + 1 { return Fraction { top: calls[from].boardings, bottom: 1 } }
  load = aboard(calls, stop - 1)
  still_aboard(calls, from, stop - 1).share(load - calls[stop - 1].exits, load)
}

// Everyone aboard is equally likely to get off.
pub spec fn exact_on_trip(calls: [Call], from: Int, to: Int) -> Fraction {
  require 0 <= from < to < calls.size

  still_aboard(calls, from, to).share(calls[to].exits, aboard(calls, to))
}

// A pair's exact figure is its unrounded estimate on each trip, added over the trips.
pub spec fn exact_figure(repairs: [Repair], from: Int, to: Int) -> Fraction {
  require 0 <= from < to and (every repair in repairs { to < repair.calls.size })

  last = repairs.last() else return Fraction { top: 0, bottom: 1 }
  exact_figure(repairs[..repairs.size - 1], from, to).plus(exact_on_trip(last.calls, from, to))
}

// Whether anybody could have made this journey on a trip, however riders choose where to get off.
pub spec fn could_ride(calls: [Call], from: Int, to: Int) -> Bool {
  calls[from].boardings > 0
    and calls[to].exits > 0
    and (every stop in from + 1..to { calls[stop].exits < aboard(calls, stop) })
}

// So a journey that nobody could have made has an exact figure of 0.
pub proof fn impossible_is_zero(repairs: [Repair], from: Int, to: Int) {
  require 0 <= from < to and (every repair in repairs { to < repair.calls.size })
  require every repair in repairs { not could_ride(repair.calls, from, to) }
  claim exact_figure(repairs, from, to).top == 0

  if repairs.last() is some(last) {
    impossible_is_zero(repairs[..repairs.size - 1], from, to)
    nobody_is_left(last, from, to)
  }
}

proof fn nobody_is_left(repair: Repair, from: Int, to: Int) {
  require 0 <= from < to < repair.calls.size
  claim still_aboard(repair.calls, from, to).top == 0
    or (repair.calls[from].boardings > 0
      and (every stop in from + 1..to { repair.calls[stop].exits < aboard(repair.calls, stop) }))

  if to > from + 1 { nobody_is_left(repair, from, to - 1) }
}
