import ./helpers { Drawn, Few, trip_from, trip_of, written }

fn repaired(text: Str) -> Text { written(repair(trip_of(text)).calls) }

test "counts that balance are left alone" { expect repaired("5/- 3/2=6 -/6") == "5/0 3/2 0/6" }

test "one missing rider goes to the largest count" {
  expect repaired("4/- 20/3 2/9 -/13") == "4/0 19/3 2/9 0/13"
}

test "several are shared in proportion to the counts" {
  expect repaired("30/- 10/0 0/9 -/23") == "27/0 9/0 0/10 0/26"
}

test "a blank takes the correction before any count does" {
  expect repaired("30/- -/10 -/26") == "30/0 6/10 0/26"
  expect repaired("30/- 0/10 -/26") == "33/0 0/9 0/24"
}

test "a head count keeps a correction on its own side" {
  expect repaired("40/-=40 3/2 -/43") == "40/0 3/2 0/41"
  expect repaired("40/-=42 3/2 -/43") == "42/0 3/2 0/43"
}

test "a dip below zero is mended before it, even if the totals agree" {
  expect repaired("3/- 0/4 9/0 -/8") == "3/0 0/3 8/0 0/8"
}

test "nobody gets off at the first stop, or on at the last" {
  expect repaired("5/2 3/5") == "5/0 0/5"
}

test "an unfinished trip keeps its riders aboard, and gains none further on" {
  expect repaired("5/- 2/6 -/- -/-") == "5/0 2/5 0/0 0/0"
}

test "the largest counts are repaired" {
  expect repaired("999/999 999/999=0 999/999=999 999/999") == "999/0 0/999 999/0 0/999"
}

test "an earlier repair is only used for the trip that it was made for" {
  (a, b) = (trip_of("5/-=7 -/5"), trip_of("2/- -/2"))
  repairs = repair_all([b, b, a], [repair(a), repair(b)])
  expect repairs.map(it => written(it.calls)) == ["2/0 0/2", "2/0 0/2", "7/0 0/7"]
}

test "the fair answer always passes its check" (stops: List<Drawn>, ons: Few?, offs: Few?) {
  trip = trip_from(stops, ons, offs)
  expect repair(trip).calls == spread(trip)
}
