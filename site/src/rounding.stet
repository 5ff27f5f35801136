// Rounds every pair's figure up or down, so that the journeys still add up at each stop.
import ./figures { Figure }
import ./proofs/demand {
  boardings_at, can_be_rounded, can_supply, demand, has_the_least, least_between, most_between,
}
import ./proofs/groups { add_up_inside, add_up_short, by_ends_or_starts, inside, split_up }
import ./trip { Call }

part proofs/rounding

pub spec fn departures(arrivals: [List<Size>], from: Int) -> Int {
  arrivals.sum(origins => if 0 <= from < origins.size { origins[from] } else { 0 })
}

// A table that's being filled in. It has `figures[from][to]` and `arrivals[to][from]`, and
// `unassigned` has how many of those who boarded at each stop have no journey yet.
type Draft { figures: List<List<Figure>>, arrivals: List<List<Size>>, unassigned: List<Size> }
  claim @figures.size == @arrivals.size == @unassigned.size
  claim every row in @figures { row.size == @figures.size }
  claim every to, origins in @arrivals { origins.size == to }
  claim is_within(@figures, @arrivals)
  // A stop's riders fit in a Size, so taking one back can't overflow.
  claim every from, waiting in @unassigned {
    departures(@arrivals, from) + waiting <= Size.largest()
  }

spec fn is_within(figures: [List<Figure>], arrivals: [List<Size>]) -> Bool {
  every to, origins in arrivals {
    every from, riders in origins { figures[from][to].least <= riders <= figures[from][to].most }
  }
}

// Every pair starts with the least that it may have.
fn Draft.new(take figures: List<List<Figure>>, calls: [Call]) -> Draft {
  proved require can_be_rounded(figures, calls)
  claim never panics
  claim identical(result.figures, old figures) and result.is_within_exits(calls)
  claim every from, call in calls { result.boarded(from) == call.boardings }
  claim result.unassigned.sum() + result.assigned() == calls.sum(call => Int(call.boardings))

  var arrivals = List<List<Size>>(), unassigned = calls.map(call => call.boardings)
  for to in 0..calls.size {
    invariant every from, call in calls {
      unassigned[from]
        == call.boardings - range_list(0, to).sum(earlier => least_between(figures, from, earlier))
    }

    invariant every earlier, origins in arrivals { origins.sum() <= calls[earlier].exits }

    origins = List.filled_by(to, from => figures[from][to].least)
    prove every from in 0..to { origins[from] <= unassigned[from] } by {
      the_least_is_left(figures, calls, from, to + 1)
    }

    proof adds_up_over_stops(origins, calls.size, from => least_between(figures, from, to))
    prove has_the_least(figures, calls, to)
    for from, riders in origins { unassigned[from] -= riders }
    arrivals.push(origins)
  }

  Draft { figures, arrivals, unassigned }
}

spec fn Draft.boarded(self, from: Int) -> Int { departures(@arrivals, from) + @unassigned[from] }

spec fn Draft.assigned(self) -> Int { @arrivals.sum(origins => origins.sum()) }

spec fn Draft.is_within_exits(self, calls: [Call]) -> Bool {
  every to, origins in @arrivals { origins.sum() <= calls[to].exits }
}

// Whether every stop that could send another rider here has been tried.
spec fn Draft.is_exhausted(self, to: Int, is_tried: [Bool]) -> Bool {
  every from in 0..to {
    is_tried[from] or @arrivals[to][from] == @figures[from][to].most
  }
}

// Whether none of a stop's journeys can be taken back, without turning to a stop that's been tried.
spec fn Draft.cannot_free(self, from: Int, is_tried: [Bool]) -> Bool {
  every to in from + 1..@arrivals.size {
    @arrivals[to][from] == @figures[from][to].least or @is_exhausted(to, is_tried)
  }
}

// Whether the stops that have been tried since some point have no rider to give.
spec fn Draft.tried_in_vain(self, is_tried: [Bool], was_tried: [Bool]) -> Bool {
  every from in 0..@arrivals.size {
    if is_tried[from] and not was_tried[from] {
      @unassigned[from] == 0 and @cannot_free(from, is_tried)
    }
  }
}

spec fn untried(is_tried: [Bool]) -> Int { is_tried.count(it => not it) }

// Whether it has the same figures and the same riders as an earlier draft.
spec fn Draft.keeps_all_of(self, earlier: Draft) -> Bool {
  identical(@figures, earlier.figures)
    and (every from in 0..@arrivals.size { @boarded(from) == earlier.boarded(from) })
    and @unassigned.sum() + @assigned() == earlier.unassigned.sum() + earlier.assigned()
}

// Whether two drafts have the same journeys from this stop.
spec fn Draft.agrees_on(self, from: Int, other: Draft) -> Bool {
  every to in from + 1..@arrivals.size { @arrivals[to][from] == other.arrivals[to][from] }
}

// Each stop in turn takes the riders that it's short of.
pub fn round(take figures: List<List<Figure>>, calls: [Call]) -> List<List<Size>> {
  proved require can_be_rounded(figures, calls)
  proved require calls.sum(call => Int(call.boardings)) == calls.sum(call => Int(call.exits))
  claim never panics except ["deep recursion"]
  claim terminates
  claim result.size == calls.size and is_within(old figures, result)
  claim every to, origins in result { origins.size == to and origins.sum() == calls[to].exits }
  claim every from, call in calls { departures(result, from) == call.boardings }

  var draft = Draft(figures, calls)
  spec start = draft
  for to, call in calls {
    invariant draft.keeps_all_of(start) and draft.is_within_exits(calls)
    invariant every earlier in 0..to { draft.arrivals[earlier].sum() == calls[earlier].exits }

    missing: Size = call.exits - draft.arrivals[to].sum()
    for added in 0..missing {
      invariant draft.arrivals[to].sum() == call.exits - missing + added

      var is_tried = List.filled(calls.size, false)
      if not draft.add_arrival(to, edit is_tried) {
        // The stops that were tried would be a group that can't supply its demand.
        proof dead_end_is_a_shortage(draft, calls, to, is_tried)
        panic("a rider can always be found")
      }
    }
  }

  draft.arrivals
}

// Has one more rider get off at this stop, and leaves every other stop with as many as it had.
// Returns false if that can't be done without going back to an origin that's been tried.
fn Draft.add_arrival(edit self, to: Size, edit is_tried: List<Bool>) -> Bool {
  proved require to < @arrivals.size and is_tried.size == @arrivals.size
  decreases 2 * untried(is_tried)
  claim never panics except ["deep recursion"]
  claim terminates
  claim @keeps_all_of(old self) and is_tried.size == old is_tried.size
  claim untried(is_tried) <= untried(old is_tried)
  claim if not result { identical(self, old self) }
  claim if not result {
    @is_exhausted(to, is_tried) and @tried_in_vain(is_tried, old is_tried)
  }

  claim every stop, origins in @arrivals {
    origins.sum() == (old @arrivals)[stop].sum() + (if result and stop == to { 1 } else { 0 })
  }

  claim every from, was_tried in old is_tried {
    if was_tried { is_tried[from] and @agrees_on(from, old self) }
  }

  origins = @most_overdue_first(to)
  for at, from in origins {
    invariant @tried_in_vain(is_tried, old is_tried) and untried(is_tried) <= untried(old is_tried)
    invariant every done in origins[..at] {
      is_tried[done] or @arrivals[to][done] == @figures[done][to].most
    }

    if is_tried[from] or @arrivals[to][from] == @figures[from][to].most { continue }
    is_tried[from] = true
    prove untried(is_tried) < untried(old is_tried)
    if @unassigned[from] > 0 or @free_rider(from, edit is_tried) {
      @shift(from, to, 1)
      return true
    }
  }

  false
}

// Takes back a journey from this stop that was rounded up, if another rider can get off instead.
fn Draft.free_rider(edit self, from: Size, edit is_tried: List<Bool>) -> Bool {
  proved require from < @arrivals.size and is_tried.size == @arrivals.size and is_tried[from]
  decreases 2 * untried(is_tried) + 1
  claim never panics except ["deep recursion"]
  claim terminates
  claim @keeps_all_of(old self) and is_tried.size == old is_tried.size
  claim untried(is_tried) <= untried(old is_tried)
  claim if result { @unassigned[from] > 0 }
  claim if not result { identical(self, old self) }
  claim if not result {
    @cannot_free(from, is_tried) and @tried_in_vain(is_tried, old is_tried)
  }

  claim every stop, origins in @arrivals { origins.sum() == (old @arrivals)[stop].sum() }
  claim every other, was_tried in old is_tried {
    if was_tried {
      is_tried[other] and (other == from or @agrees_on(other, old self))
    }
  }

  claim every to in from + 1..@arrivals.size { @arrivals[to][from] <= (old @arrivals)[to][from] }

  for to in reverse from + 1..@arrivals.size {
    invariant @tried_in_vain(is_tried, old is_tried) and untried(is_tried) <= untried(old is_tried)

    if @arrivals[to][from] > @figures[from][to].least and @add_arrival(to, edit is_tried) {
      @shift(from, to, -1)
      return true
    }
  }

  false
}

// Gives a journey to unassigned riders, or takes it back from them.
fn Draft.shift(edit self, from: Size, to: Size, riders: Int) {
  proved require from < to < @arrivals.size
  proved require @figures[from][to].least <= @arrivals[to][from] + riders <= @figures[from][to].most
  proved require riders <= @unassigned[from]
  claim never panics
  claim @keeps_all_of(old self) and @unassigned[from] == (old @unassigned)[from] - riders
  claim @arrivals
    == (old @arrivals).with_item_at(to, (old @arrivals)[to].with_item_at(from, @arrivals[to][from]))
  claim @arrivals[to][from] == (old @arrivals)[to][from] + riders

  @arrivals[to][from] += riders
  @unassigned[from] -= riders
}

// The stops before this one. Those with riders to assign come first, by how far their journeys so
// far fall short of their figures. Without that memory, a small group would be rounded down at
// every stop, and ride to the end.
fn Draft.most_overdue_first(self, to: Size) -> List<Size> {
  proved require to < @arrivals.size
  claim never panics
  claim every from in result { from < to }
  claim every from in 0..to { result.has(from) }

  ranks = List.filled_by(to, from => (@unassigned[from] == 0, @surplus(from, to)))
  List.filled_by(to, from => Size(from)).sorted_by(from => ranks[from])
}

// How many more riders a stop's journeys have than their figures, as far as the stop `last`.
fn Draft.surplus(self, from: Size, last: Size) -> F64 {
  var surplus = 0.0
  for to in from + 1..=last {
    surplus += F64(@arrivals[to][from]) - @figures[from][to].near
  }

  surplus
}
