// The lemmas that show that the search in rounding.stet always finds a rider.
part of rounding

proof fn the_least_is_left(figures: [List<Figure>], calls: [Call], from: Int, stop: Int) {
  require can_be_rounded(figures, calls) and 0 <= from < calls.size and 0 <= stop <= calls.size
  claim range_list(0, stop).sum(to => least_between(figures, from, to)) <= calls[from].boardings

  if stop < calls.size { the_least_is_left(figures, calls, from, stop + 1) }
}

proof fn adds_up_over_stops(origins: [Size], stops: Int, riders: fn(Int) -> Int) {
  require origins.size <= stops
  require every from in 0..stops {
    riders(from) == (if from < origins.size { Int(origins[from]) } else { 0 })
  }

  claim range_list(0, stops).sum(riders) == origins.sum()
}

spec fn Draft.riders(self, from: Int, to: Int) -> Int {
  if 0 <= from < to < @arrivals.size { @arrivals[to][from] } else { 0 }
}

// After a search has failed, the stops that it tried give no stop more than it demands of them, and
// give less to a stop that's short of riders and has nowhere else to turn.
proof fn gives_no_more_than_demand(draft: Draft, calls: [Call], to: Int, is_tried: [Bool]) {
  (figures, stops) = (draft.figures, calls.size)

  require draft.arrivals.size == is_tried.size == stops and 0 <= to < stops
  require draft.arrivals[to].sum() <= calls[to].exits
  require every from in 0..stops {
    if is_tried[from] { draft.cannot_free(from, is_tried) }
  }

  short = if draft.is_exhausted(to, is_tried) {
    calls[to].exits - draft.arrivals[to].sum()
  } else {
    0
  }

  claim inside(is_tried, from => draft.riders(from, to)) + short
    <= demand(figures, calls, is_tried, to)

  // Either the other stops all give their most, or the tried ones all give their least.
  if draft.is_exhausted(to, is_tried) {
    adds_up_over_stops(draft.arrivals[to], stops, from => draft.riders(from, to))
    split_up(is_tried, from => draft.riders(from, to), from => most_between(figures, from, to))
  }
}

proof fn dead_end_is_a_shortage(draft: Draft, calls: [Call], short: Int, is_tried: [Bool]) {
  (figures, stops) = (draft.figures, calls.size)

  require draft.arrivals.size == is_tried.size == stops and draft.is_within_exits(calls)
  require 0 <= short < stops and draft.arrivals[short].sum() < calls[short].exits
  require draft.is_exhausted(short, is_tried)
  require every from in 0..stops {
    if is_tried[from] {
      departures(draft.arrivals, from) == calls[from].boardings
        and draft.cannot_free(from, is_tried)
    }
  }

  claim not can_supply(figures, calls, is_tried)

  prove every to in 0..stops {
    inside(is_tried, from => draft.riders(from, to)) + (if to == short { 1 } else { 0 })
      <= demand(figures, calls, is_tried, to)
  } by {
    gives_no_more_than_demand(draft, calls, to, is_tried)
  }

  add_up_short(
    stops,
    short,
    to => inside(is_tried, from => draft.riders(from, to)),
    to => demand(figures, calls, is_tried, to),
  )
  by_ends_or_starts(is_tried, (from, to) => draft.riders(from, to))
  prove every from in 0..stops {
    range_list(0, stops).sum(to => draft.riders(from, to)) == departures(draft.arrivals, from)
  } by {
    departures_add_up(draft, from, stops)
  }

  add_up_inside(
    is_tried,
    from => boardings_at(calls, from),
    1,
    from => range_list(0, stops).sum(to => draft.riders(from, to)),
    1,
    0,
  )
}

proof fn departures_add_up(draft: Draft, from: Int, stop: Int) {
  require 0 <= from and 0 <= stop <= draft.arrivals.size
  claim range_list(0, stop).sum(to => draft.riders(from, to))
    == departures(draft.arrivals[..stop], from)
}
