// Pins each pair's exact figure between two whole numbers. Riders are split into millions of
// parts, and every share is rounded down, so that it's known how far short a total can fall.
import ./proofs/exact { Fraction, exact_figure, exact_on_trip, still_aboard }
import ./proofs/parts { parts_aboard, parts_between, parts_on_trip }
import ./repair { Repair, max_load }
import ./sheet { max_stops, max_trips }
import ./trip { aboard, arriving }

// The whole numbers that a pair may be given, which are the same one if its figure is whole.
// `near` is the figure itself, nearly, and only serves to choose between them.
pub data Figure { least: Size, most: Size, near: F64 } where least <= most

// Whether a fraction comes to this many parts, or to at most `shortfall` more.
spec fn is_counted(exact: Fraction, parts: Int, parts_per_rider: Int, shortfall: Int) -> Bool {
  0 <= parts
    and parts * exact.bottom <= exact.top * parts_per_rider <= (parts + shortfall) * exact.bottom
}

// How many parts `figures_from` splits a rider into.
pub spec fn fineness(trips: Int, stops: Int) -> Int { 1_000_000 + trips * stops * stops * stops }

// That's at most this, on the largest sheet.
const finest = 1_000_000 + max_trips * max_stops * max_stops * max_stops

// Whether a pair's figure is as tight around its parts as their shortfall allows.
pub spec fn Figure.is_around(self, parts: Int, parts_per_rider: Int, shortfall: Int) -> Bool {
  @least * parts_per_rider <= parts + shortfall and parts <= @most * parts_per_rider
}

pub spec fn are_figures_from(repairs: [Repair], from: Int, figures: [Figure]) -> Bool {
  per_rider = fineness(repairs.size, figures.size)
  every to in from + 1..figures.size {
    figures[to].is_around(
      parts_between(repairs, from, to, per_rider),
      per_rider,
      repairs.size * figures.size,
    )
  }
}

// The figures of the journeys from one stop, by where they end.
pub fn figures_from(repairs: [Repair], from: Size, stops: Size) -> List<Figure> {
  proved require from < stops and (every repair in repairs { repair.calls.size == stops })
  proved require stops <= max_stops and repairs.size <= max_trips
  claim never panics
  claim result.size == stops and are_figures_from(repairs, from, result)
  claim every to in from + 1..stops {
    exact_figure(repairs, from, to).is_within_a_rider_of(result[to].least)
      and exact_figure(repairs, from, to).is_within_a_rider_of(result[to].most)
  }

  // A trip loses less than a part at each stop. The parts are so small that all the pairs together
  // lose less than a rider, which is what leaves the rounding a way to add up.
  shortfall = Int(repairs.size) * stops
  parts_per_rider = 1_000_000 + shortfall * stops * stops

  prove 0 <= shortfall <= max_trips * max_stops and 1_000_000 <= parts_per_rider <= finest

  var totals = List.filled(stops, 0)
  for done, repair in repairs {
    invariant every to, parts in totals {
      0 <= parts <= done * max_load * finest and (to > from or parts == 0)
    }

    invariant every to in from + 1..stops {
      totals[to] == parts_between(repairs[..done], from, to, parts_per_rider)
    }

    // Each trip adds to how far short the totals can be.
    invariant every to in from + 1..stops {
      is_counted(exact_figure(repairs[..done], from, to), totals[to], parts_per_rider, done * stops)
    }

    rides = rides_from(repair, from, parts_per_rider)
    prove every to in from + 1..stops {
      is_counted(
        exact_figure(repairs[..done + 1], from, to),
        totals[to] + rides[to],
        parts_per_rider,
        (done + 1) * stops,
      )
    } by {
      shortfalls_add(
        exact_figure(repairs[..done], from, to),
        exact_on_trip(repair.calls, from, to),
        totals[to],
        rides[to],
        parts_per_rider,
        done * stops,
        stops,
      )
    }

    totals = List.filled_by(stops, to => totals[to] + rides[to])
  }

  prove every to in from + 1..stops {
    exact_figure(repairs, from, to).is_within_a_rider_of((totals[to] + shortfall) / parts_per_rider)
      and exact_figure(repairs, from, to).is_within_a_rider_of(totals[to].ceil_div(parts_per_rider))
  } by {
    bounds_are_near(exact_figure(repairs, from, to), totals[to], parts_per_rider, shortfall)
  }

  prove every parts in totals {
    (parts + shortfall) / parts_per_rider <= parts.ceil_div(parts_per_rider)
  } by {
    least_is_no_more(parts, parts_per_rider, shortfall)
  }

  totals.map(parts => Figure {
    least: (parts + shortfall) / parts_per_rider,
    most: parts.ceil_div(parts_per_rider),
    near: F64(parts) / F64(parts_per_rider),
  })
}

// How many parts of a rider go from one stop to each of the others, on one trip.
fn rides_from(repair: Repair, from: Size, parts_per_rider: Int) -> List<Int> {
  proved require from < repair.calls.size and 0 < parts_per_rider <= finest
  claim never panics
  claim result.size == repair.calls.size
  claim every to, parts in result {
    0 <= parts <= max_load * finest and (to > from or parts == 0)
  }

  claim every to in from + 1..result.size {
    is_counted(exact_on_trip(repair.calls, from, to), result[to], parts_per_rider, result.size)
      and result[to] == parts_on_trip(repair.calls, from, to, parts_per_rider)
  }

  var rides = List.filled(repair.calls.size, 0)
  var riding = repair.calls[from].boardings * parts_per_rider
  var load = arriving(repair.calls, from + 1)
  for to in from + 1..repair.calls.size {
    invariant load == aboard(repair.calls, to) and rides.size == repair.calls.size

    invariant riding == parts_aboard(repair.calls, from, to, parts_per_rider)
    invariant every earlier in from + 1..to {
      rides[earlier] == parts_on_trip(repair.calls, from, earlier, parts_per_rider)
    }

    // Those who are still riding have lost at most a part at each stop so far.
    invariant is_counted(still_aboard(repair.calls, from, to), riding, parts_per_rider, to - 1)
    invariant every earlier in from + 1..to {
      is_counted(
        exact_on_trip(repair.calls, from, earlier),
        rides[earlier],
        parts_per_rider,
        rides.size,
      )
    }

    call = repair.calls[to]
    spec exact = still_aboard(repair.calls, from, to)
    proof share_loses_a_part(exact, riding, parts_per_rider, to - 1, call.exits, load)
    proof share_loses_a_part(exact, riding, parts_per_rider, to - 1, load - call.exits, load)
    rides[to] = share(riding, call.exits, load)
    riding = share(riding, load - call.exits, load)
    load += Int(call.boardings) - call.exits
  }

  rides
}

fn share(parts: Int, riders: Int, load: Int) -> Int {
  proved require 0 <= parts <= max_load * finest and 0 <= riders <= load <= max_load
  claim never panics
  claim 0 <= result <= parts

  if load == 0 { 0 } else { parts * riders / load }
}

proof fn share_loses_a_part(
  exact: Fraction,
  parts: Int,
  parts_per_rider: Int,
  shortfall: Int,
  riders: Int,
  load: Int,
) {
  require is_counted(exact, parts, parts_per_rider, shortfall)
    and 0 <= riders <= load
    and shortfall >= 0
  claim is_counted(
    exact.share(riders, load),
    if load == 0 { 0 } else { parts * riders / load },
    parts_per_rider,
    shortfall + 1,
  )
}

proof fn shortfalls_add(
  a: Fraction,
  b: Fraction,
  a_parts: Int,
  b_parts: Int,
  parts_per_rider: Int,
  a_short: Int,
  b_short: Int,
) {
  require is_counted(a, a_parts, parts_per_rider, a_short)
    and is_counted(b, b_parts, parts_per_rider, b_short)
  claim is_counted(a.plus(b), a_parts + b_parts, parts_per_rider, a_short + b_short)
}

proof fn bounds_are_near(exact: Fraction, parts: Int, parts_per_rider: Int, shortfall: Int) {
  require is_counted(exact, parts, parts_per_rider, shortfall) and 0 <= shortfall < parts_per_rider
  claim exact.is_within_a_rider_of((parts + shortfall) / parts_per_rider)
  claim exact.is_within_a_rider_of(parts.ceil_div(parts_per_rider))

  most = parts.ceil_div(parts_per_rider)
  prove (most - 1) * parts_per_rider * exact.bottom < parts * exact.bottom
}

proof fn least_is_no_more(parts: Int, parts_per_rider: Int, shortfall: Int) {
  require parts >= 0 and 0 <= shortfall < parts_per_rider
  claim (parts + shortfall) / parts_per_rider <= parts.ceil_div(parts_per_rider) <= parts
}
