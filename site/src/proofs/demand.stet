// Why the figures can always be rounded. A rounding could only be impossible if the journeys from
// some group of stops had to have more riders than boarded there, and that's never so.
import ../figures { Figure, are_figures_from, fineness }
import ../repair { Repair }
import ../trip { Call }
import ./groups { add_up, add_up_inside, add_up_outside, by_ends_or_starts, inside, outside }
import ./parts { parts_between, parts_fill_exits, parts_fit_boardings }

pub spec fn is_square(figures: [List<Figure>], stops: Int) -> Bool {
  figures.size == stops and (every row in figures { row.size == stops })
}

pub spec fn least_between(figures: [List<Figure>], from: Int, to: Int) -> Int {
  if 0 <= from < figures.size and from < to < figures[from].size {
    figures[from][to].least
  } else {
    0
  }
}

pub spec fn most_between(figures: [List<Figure>], from: Int, to: Int) -> Int {
  if 0 <= from < figures.size and from < to < figures[from].size {
    figures[from][to].most
  } else {
    0
  }
}

pub spec fn boardings_at(calls: [Call], stop: Int) -> Int {
  if 0 <= stop < calls.size { calls[stop].boardings } else { 0 }
}

// The fewest riders from a group who can get off at a stop. That's all that their own figures
// need, and all the exits that the other stops can't supply.
pub spec fn demand(figures: [List<Figure>], calls: [Call], group: [Bool], to: Int) -> Int {
  if to < 0 or to >= calls.size { return 0 }
  max(
    inside(group, from => least_between(figures, from, to)),
    calls[to].exits - outside(group, from => most_between(figures, from, to)),
  )
}

pub spec fn can_supply(figures: [List<Figure>], calls: [Call], group: [Bool]) -> Bool {
  range_list(0, calls.size).sum(to => demand(figures, calls, group, to))
    <= inside(group, from => boardings_at(calls, from))
}

// Whether a stop has enough riders, on and off, for its pairs to have the least that they may.
pub spec fn has_the_least(figures: [List<Figure>], calls: [Call], stop: Int) -> Bool {
  require 0 <= stop < calls.size

  range_list(0, calls.size).sum(to => least_between(figures, stop, to)) <= calls[stop].boardings
    and range_list(0, calls.size).sum(from => least_between(figures, from, stop))
      <= calls[stop].exits
}

// This is all that the search in rounding.stet needs.
pub spec fn can_be_rounded(figures: [List<Figure>], calls: [Call]) -> Bool {
  is_square(figures, calls.size)
    and (every stop in 0..calls.size { has_the_least(figures, calls, stop) })
    and (every group: List<Bool> {
      if group.size == calls.size { can_supply(figures, calls, group) }
    })
}

// The calls and the figures of some trips together.
pub spec data Pooled { repairs: List<Repair>, figures: List<List<Figure>>, calls: List<Call> }

spec fn Pooled.is_sound(self) -> Bool {
  opaque
  is_square(@figures, @calls.size)
    and (every repair in @repairs { repair.calls.size == @calls.size })
    and (every from, row in @figures { are_figures_from(@repairs, from, row) })
    and (every stop, call in @calls {
      call.boardings == @repairs.sum(repair => Int(repair.calls[stop].boardings))
        and call.exits == @repairs.sum(repair => Int(repair.calls[stop].exits))
    })
}

spec fn Pooled.shortfall(self) -> Int {
  opaque

  claim result >= 0

  @repairs.size * @calls.size
}

// All the pairs together fall short by less than a rider.
spec fn Pooled.per_rider(self) -> Int {
  opaque

  claim 0 <= @shortfall() * @calls.size <= @shortfall() * @calls.size * @calls.size < result

  fineness(@repairs.size, @calls.size)
}

spec fn Pooled.parts(self, from: Int, to: Int) -> Int {
  opaque
  parts_between(@repairs, from, to, @per_rider())
}

// The parts of riders meet each of those conditions, to within less than one rider. Both sides of
// each are whole numbers, so they're met exactly.
pub proof fn can_always_be_rounded(pooled: Pooled) {
  (figures, calls) = (pooled.figures, pooled.calls)

  require pooled.is_sound()

  claim can_be_rounded(figures, calls)

  prove every stop in 0..calls.size { has_the_least(figures, calls, stop) } by {
    the_least_fits(pooled, stop)
  }

  prove every group: List<Bool> {
    if group.size == calls.size { can_supply(figures, calls, group) }
  } by {
    if group.size == calls.size { a_group_can_supply(pooled, group) }
  }
}

spec fn Pooled.is_near(self, from: Int, to: Int) -> Bool {
  least_between(@figures, from, to) * @per_rider() <= @parts(from, to) + @shortfall()
    and @parts(from, to) <= most_between(@figures, from, to) * @per_rider()
}

proof fn pair_is_near(pooled: Pooled, from: Int, to: Int) {
  require pooled.is_sound() and 0 <= from < pooled.calls.size and 0 <= to < pooled.calls.size
  claim pooled.is_near(from, to)

  // A pair has a figure if it runs forward, and otherwise has no parts.
  if from < to {
    prove are_figures_from(pooled.repairs, from, pooled.figures[from])
      and pooled.figures[from].size == pooled.calls.size
    prove pooled.figures[from][to].is_around(
      pooled.parts(from, to),
      pooled.per_rider(),
      pooled.shortfall(),
    )
  } else {
    prove pooled.parts(from, to) == 0
  }
}

proof fn pairs_are_near(pooled: Pooled, stop: Int) {
  require pooled.is_sound() and 0 <= stop < pooled.calls.size
  claim every other in 0..pooled.calls.size {
    pooled.is_near(stop, other) and pooled.is_near(other, stop)
  } by {
    // The stop may be at either end of the journey.
    pair_is_near(pooled, stop, other)
    pair_is_near(pooled, other, stop)
  }
}

proof fn parts_add_up(pooled: Pooled, stop: Int) {
  (stops, per_rider) = (pooled.calls.size, pooled.per_rider())

  require pooled.is_sound() and 0 <= stop < stops

  call = pooled.calls[stop]
  claim range_list(0, stops).sum(to => pooled.parts(stop, to)) <= call.boardings * per_rider
  claim call.exits * per_rider - pooled.shortfall() * stops
    <= range_list(0, stops).sum(from => pooled.parts(from, stop))
    <= call.exits * per_rider

  parts_fit_boardings(pooled.repairs, stop, stops, per_rider)
  parts_fill_exits(pooled.repairs, stop, stops, per_rider)
}

proof fn is_no_more(a: Int, b: Int, per_rider: Int, slack: Int) {
  require a * per_rider <= b * per_rider + slack and 0 <= slack < per_rider
  claim a <= b
}

proof fn the_least_fits(pooled: Pooled, stop: Int) {
  (figures, calls) = (pooled.figures, pooled.calls)

  require pooled.is_sound() and 0 <= stop < calls.size

  claim has_the_least(figures, calls, stop)

  (stops, shortfall, per_rider) = (calls.size, pooled.shortfall(), pooled.per_rider())
  pairs_are_near(pooled, stop)
  parts_add_up(pooled, stop)

  add_up(
    stops,
    to => least_between(figures, stop, to),
    per_rider,
    to => pooled.parts(stop, to),
    1,
    shortfall,
  )

  // The parts that leave this stop fit its boardings, so the least that may leave does too.
  leaving = range_list(0, stops).sum(to => least_between(figures, stop, to))
  is_no_more(leaving, calls[stop].boardings, per_rider, shortfall * stops)

  add_up(
    stops,
    from => least_between(figures, from, stop),
    per_rider,
    from => pooled.parts(from, stop),
    1,
    shortfall,
  )

  // The same goes for those that arrive, and its exits.
  arriving = range_list(0, stops).sum(from => least_between(figures, from, stop))
  is_no_more(arriving, calls[stop].exits, per_rider, shortfall * stops)
}

// A stop's demand on a group is hardly more than the parts that come to it from there.
proof fn demand_is_near(pooled: Pooled, group: [Bool], to: Int) {
  (figures, calls) = (pooled.figures, pooled.calls)
  (stops, shortfall, per_rider) = (calls.size, pooled.shortfall(), pooled.per_rider())

  require pooled.is_sound() and group.size == stops and 0 <= to < stops

  claim demand(figures, calls, group, to) * per_rider
    <= inside(group, from => pooled.parts(from, to)) + shortfall * stops

  pairs_are_near(pooled, to)
  add_up_inside(
    group,
    from => least_between(figures, from, to),
    per_rider,
    from => pooled.parts(from, to),
    1,
    shortfall,
  )
  add_up_outside(
    group,
    from => pooled.parts(from, to),
    from => most_between(figures, from, to),
    per_rider,
  )
  parts_add_up(pooled, to)
}

// The parts that come from a group, to all the stops, are no more than boarded there.
proof fn parts_fit_a_group(pooled: Pooled, group: [Bool]) {
  (calls, stops, per_rider) = (pooled.calls, pooled.calls.size, pooled.per_rider())

  require pooled.is_sound() and group.size == stops

  claim range_list(0, stops).sum(to => inside(group, from => pooled.parts(from, to)))
    <= inside(group, from => boardings_at(calls, from)) * per_rider

  by_ends_or_starts(group, (from, to) => pooled.parts(from, to))
  prove every from in 0..stops {
    range_list(0, stops).sum(to => pooled.parts(from, to)) <= boardings_at(calls, from) * per_rider
  } by {
    parts_add_up(pooled, from)
  }

  add_up_inside(
    group,
    from => range_list(0, stops).sum(to => pooled.parts(from, to)),
    1,
    from => boardings_at(calls, from),
    per_rider,
    0,
  )
}

proof fn a_group_can_supply(pooled: Pooled, group: [Bool]) {
  (figures, calls) = (pooled.figures, pooled.calls)

  require pooled.is_sound() and group.size == calls.size

  claim can_supply(figures, calls, group)

  (stops, slack, per_rider) = (calls.size, pooled.shortfall() * calls.size, pooled.per_rider())
  prove every to in 0..stops {
    demand(figures, calls, group, to) * per_rider
      <= inside(group, from => pooled.parts(from, to)) + slack
  } by {
    demand_is_near(pooled, group, to)
  }

  add_up(
    stops,
    to => demand(figures, calls, group, to),
    per_rider,
    to => inside(group, from => pooled.parts(from, to)),
    1,
    slack,
  )
  parts_fit_a_group(pooled, group)
  demanded = range_list(0, stops).sum(to => demand(figures, calls, group, to))
  is_no_more(demanded, inside(group, from => boardings_at(calls, from)), per_rider, slack * stops)
}
