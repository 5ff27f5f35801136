// Rounds every pair's figure up or down, so that the journeys still add up at each stop.
import ./demand { can_be_rounded }
import ./figures { Figure }
import ./trip { Call }

pub spec fn departures(arrivals: [List<Size>], from: Int) -> Int {
  arrivals.sum(origins => if 0 <= from < origins.size { origins[from] } else { 0 })
}

// A table that's being filled in. It has `figures[from][to]` and `arrivals[to][from]`, and
// `unplaced` has how many of those who boarded at each stop have no journey yet.
type Draft { figures: List<List<Figure>>, arrivals: List<List<Size>>, unplaced: List<Size> }
  claim @figures.size == @arrivals.size == @unplaced.size
  claim every row in @figures { row.size == @figures.size }
  claim every to, origins in @arrivals { origins.size == to }
  claim is_within(@figures, @arrivals)

spec fn is_within(figures: [List<Figure>], arrivals: [List<Size>]) -> Bool {
  every to, origins in arrivals {
    every from, riders in origins { figures[from][to].least <= riders <= figures[from][to].most }
  }
}

// Every pair starts with the least that it may have.
fn Draft.new(take figures: List<List<Figure>>, calls: [Call]) -> Draft {
  proved require figures.size == calls.size and (every row in figures { row.size == calls.size })
  claim identical(result.figures, old figures)
  claim every from, call in calls { result.boarded(from) == call.boardings }
  claim result.unplaced.sum() + result.placed() == calls.sum(call => Int(call.boardings))

  var arrivals = List<List<Size>>(), unplaced = calls.map(call => call.boardings)
  for to in 0..calls.size {
    origins = List.filled_by(to, from => figures[from][to].least)
    for from, riders in origins { unplaced[from] -= riders }
    arrivals.push(origins)
  }

  Draft { figures, arrivals, unplaced }
}

spec fn Draft.boarded(self, from: Int) -> Int { departures(@arrivals, from) + @unplaced[from] }

spec fn Draft.placed(self) -> Int { @arrivals.sum(origins => origins.sum()) }

// Whether it has the same figures and the same riders as an earlier draft.
spec fn Draft.keeps_all_of(self, earlier: Draft) -> Bool {
  identical(@figures, earlier.figures)
    and (every from in 0..@arrivals.size { @boarded(from) == earlier.boarded(from) })
    and @unplaced.sum() + @placed() == earlier.unplaced.sum() + earlier.placed()
}

// Whether two drafts have the same journeys from this stop.
spec fn Draft.agrees_on(self, from: Int, other: Draft) -> Bool {
  every to in from + 1..@arrivals.size { @arrivals[to][from] == other.arrivals[to][from] }
}

// Each stop in turn takes the riders that it's short of.
pub fn round(take figures: List<List<Figure>>, calls: [Call]) -> List<List<Size>> {
  proved require can_be_rounded(figures, calls)
  proved require calls.sum(call => Int(call.boardings)) == calls.sum(call => Int(call.exits))
  claim result.size == calls.size and is_within(old figures, result)
  claim every to, origins in result { origins.size == to and origins.sum() == calls[to].exits }
  claim every from, call in calls { departures(result, from) == call.boardings }

  var draft = Draft(figures, calls)
  spec start = draft
  for to, call in calls {
    invariant draft.keeps_all_of(start)
    invariant every earlier in 0..to { draft.arrivals[earlier].sum() == calls[earlier].exits }

    missing: Size = call.exits - draft.arrivals[to].sum()
    for added in 0..missing {
      invariant draft.arrivals[to].sum() == call.exits - missing + added

      var is_tried = List.filled(calls.size, false)

      // The exact figures add up and lie within these bounds, so some whole numbers do too.
      if not draft.add_arrival(to, edit is_tried) { panic("a rider can always be found") }
    }
  }

  draft.arrivals
}

// Has one more rider get off at this stop, and leaves every other stop with as many as it had.
// Returns false if that can't be done without going back to an origin that's been tried.
fn Draft.add_arrival(edit self, to: Size, edit is_tried: List<Bool>) -> Bool {
  proved require to < @arrivals.size and is_tried.size == @arrivals.size
  claim @keeps_all_of(old self) and is_tried.size == old is_tried.size
  claim if not result { identical(self, old self) }
  claim every stop, origins in @arrivals {
    origins.sum() == (old @arrivals)[stop].sum() + (if result and stop == to { 1 } else { 0 })
  }

  claim every from, was_tried in old is_tried {
    if was_tried { is_tried[from] and @agrees_on(from, old self) }
  }

  for from in @most_overdue_first(to) {
    if is_tried[from] or @arrivals[to][from] == @figures[from][to].most { continue }
    is_tried[from] = true
    if @unplaced[from] > 0 or @free_rider(from, edit is_tried) {
      @shift(from, to, 1)
      return true
    }
  }

  false
}

// Takes back a journey from this stop that was rounded up, if another rider can get off instead.
fn Draft.free_rider(edit self, from: Size, edit is_tried: List<Bool>) -> Bool {
  proved require from < @arrivals.size and is_tried.size == @arrivals.size and is_tried[from]
  claim @keeps_all_of(old self) and is_tried.size == old is_tried.size
  claim if not result { identical(self, old self) }
  claim every stop, origins in @arrivals { origins.sum() == (old @arrivals)[stop].sum() }
  claim every other, was_tried in old is_tried {
    if was_tried {
      is_tried[other] and (other == from or @agrees_on(other, old self))
    }
  }

  claim every to in from + 1..@arrivals.size { @arrivals[to][from] <= (old @arrivals)[to][from] }

  for to in reverse from + 1..@arrivals.size {
    if @arrivals[to][from] > @figures[from][to].least and @add_arrival(to, edit is_tried) {
      @shift(from, to, -1)
      return true
    }
  }

  false
}

// Gives a journey to unplaced riders, or takes it back from them.
fn Draft.shift(edit self, from: Size, to: Size, riders: Int) {
  proved require from < to < @arrivals.size
  proved require @figures[from][to].least <= @arrivals[to][from] + riders <= @figures[from][to].most
  claim @keeps_all_of(old self)
  claim @arrivals
    == (old @arrivals).with_item_at(to, (old @arrivals)[to].with_item_at(from, @arrivals[to][from]))
  claim @arrivals[to][from] == (old @arrivals)[to][from] + riders

  @arrivals[to][from] += riders
  @unplaced[from] -= riders
}

// The stops before this one. Those with riders to place come first, by how far their journeys so
// far fall short of their figures. Without that memory, a small group would be rounded down at
// every stop, and ride to the end.
fn Draft.most_overdue_first(self, to: Size) -> List<Size> {
  claim every from in result { from < to }

  ranks = List.filled_by(to, from => (@unplaced[from] == 0, @surplus(from, to)))
  List.filled_by(to, from => Size(from)).sorted_by(from => ranks[from])
}

// How many more riders a stop's journeys have than their figures, as far as the stop `last`.
fn Draft.surplus(self, from: Size, last: Size) -> F64 {
  var surplus = 0.0
  for to in from + 1..=last {
    surplus += F64(@arrivals[to][from]) - @figures[from][to].near
  }

  surplus
}
