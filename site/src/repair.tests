import ./helpers { Drawn, Few, SomePassed, trip_from, trip_of, with_passed, written }
import ./trip { Entry }

fn repaired(text: Str) -> Text { written(repair(trip_of(text)).calls) }

test "counts that balance are left alone" { expect repaired("5/- 3/2=6 -/6") == "5/0 3/2 0/6" }

test "one missing rider goes to the largest count" {
  expect repaired("4/- 20/3 2/9 -/13") == "4/0 19/3 2/9 0/13"
}

test "several are shared in proportion to the counts" {
  expect repaired("30/- 10/0 0/9 -/23") == "27/0 9/0 0/10 0/26"
}

test "a blank takes the correction before any count does" {
  expect repaired("30/- -/10 -/26") == "30/0 6/10 0/26"
  expect repaired("30/- 0/10 -/26") == "33/0 0/9 0/24"
}

test "a head count keeps a correction on its own side" {
  expect repaired("40/-=40 3/2 -/43") == "40/0 3/2 0/41"
  expect repaired("40/-=42 3/2 -/43") == "42/0 3/2 0/43"
}

test "a dip below zero is mended before it, even if the totals agree" {
  expect repaired("3/- 0/4 9/0 -/8") == "3/0 0/3 8/0 0/8"
}

test "nobody gets off at the first stop, or on at the last" {
  expect repaired("5/2 3/5") == "5/0 0/5"
}

test "an unfinished trip keeps its riders aboard, and gains none further on" {
  expect repaired("5/- 2/6 -/- -/-") == "5/0 2/5 0/0 0/0"
}

test "the largest counts are repaired" {
  expect repaired("999/999 999/999=0 999/999=999 999/999") == "999/0 0/999 999/0 0/999"
}

test "a blank at a stop that isn't served is given no riders" {
  expect repaired("x x 20/0=23 10/5 0/28") == "0/0 0/0 23/0 10/5 0/28"
  expect repaired("x x 20/0 10/5 0/28") == "0/0 0/0 21/0 11/5 0/27"
  expect repaired("20/0 x 0/0=15 0/15") == "15/0 0/0 0/0 0/15"
}

test "a trip ends empty at its own last stop" {
  expect repaired("12/0 6/4 2/14 x x") == "12/0 6/4 0/14 0/0 0/0"
}

test "a count at a stop that isn't served is corrected to 0, even if the trip would balance with it" {
  expect repaired("20/0 10/5 x6/- 5/10 0/20") == "20/0 10/5 0/0 5/10 0/20"
  expect repaired("x3/- 5/0=5 x-/1 0/5 x-/2") == "0/0 5/0 0/0 0/5 0/0"
}

test "stops that aren't served make no difference to the others' corrections" (
  stops: Short,
  offs: Few?,
  passed: SomePassed,
) {
  whole = trip_from(stops, none, offs)
  trip = with_passed(whole, passed)
  calls = repair(trip).calls
  served = List.filled_by(calls.size, stop => stop).filter(stop => trip.entries[stop].is_served)
  expect served.map(stop => calls[stop]) == repair(whole).calls
}

test "an earlier repair is only used for the trip that it was made for" {
  (a, b) = (trip_of("5/-=7 -/5"), trip_of("2/- -/2"))
  repairs = repair_all([b, b, a], [repair(a), repair(b)])
  expect repairs.map(it => written(it.calls)) == ["2/0 0/2", "2/0 0/2", "7/0 0/7"]
}

test "the fair answer always passes its check" (
  stops: List<Drawn>,
  ons: Few?,
  offs: Few?,
  passed: SomePassed,
) {
  trip = with_passed(trip_from(stops, ons, offs), passed)
  expect repair(trip).calls == spread(trip)
}

// The fewest riders that any repair changes, by trying every load at every stop. It's written from
// the brief alone, and shares nothing with the code or its claims.
fn fewest_changes(entries: [Entry]) -> Int {
  most = entries.sum(it => Int(it.boardings else 0) + (it.exits else 0) + (it.head_count else 0))
  out_of_reach = 1_000_000

  // The least that it takes to have each load.
  var costs = List.filled_by(most + 1, load => if load == 0 { 0 } else { out_of_reach })
  for entry in entries {
    (ons, offs) = (Int(entry.boardings else 0), Int(entry.exits else 0))
    if not entry.is_served {
      for edit cost in costs { cost += ons + offs }
      continue
    }

    var staying = List.filled(most + 1, out_of_reach)
    for load, cost in costs {
      for off in 0..=load {
        staying[load - off] = min(staying[load - off], cost + (off - offs).abs())
      }
    }

    costs.fill(out_of_reach)
    for load, cost in staying {
      for on in 0..=most - load {
        if entry.head_count is some(heads) and heads != load + on { continue }
        costs[load + on] = min(costs[load + on], cost + (on - ons).abs())
      }
    }
  }

  is_unfinished = entries.last_where(entry => entry.is_served)?.exits is none
  if is_unfinished { costs.min() else out_of_reach } else { costs[0] }
}

type Short = List<Drawn> where it.size <= 5

test "a search of every repair finds none that's smaller" (
  stops: Short,
  ons: Few?,
  offs: Few?,
  passed: SomePassed,
) {
  trip = with_passed(trip_from(stops, ons, offs), passed)
  expect repair(trip).size() == fewest_changes(trip.entries)
}
