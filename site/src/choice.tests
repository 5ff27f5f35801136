import ./helpers { sheet_of, trip_of, written }
import ./repair { repair }

test "unfinished trips and those that are left out aren't chosen, even by name" {
  var sheet = sheet_of(["1/- -/1", "2/- -/-", "3/- -/3", "4/- -/4"])
  sheet.set_left_out(2, true)
  expect Choice(sheet, none, []).trips == [0, 3]
  expect Choice(sheet, 3, []).trips == [3]
  expect Choice(sheet, each(1, 2, 4), []).trips.is_empty()
}

test "a repair that's out of date isn't used" {
  choice = Choice(sheet_of(["5/-=7 -/5"]), none, [repair(trip_of("5/- -/5"))])
  expect choice.repairs.map(it => written(it.calls)) == ["7/0 0/7"]
}

test "the doubts are those of the chosen trips, by their positions in the sheet" {
  var sheet =
    sheet_of(["9/- -/-=0 -/-", "-/- -/- -/30", "5/- -/- -/5", "-/- -/- -/7", "-/- -/- -/8"])
  sheet.set_left_out(3, true)
  expect Choice(sheet, none, []).doubts()
    == [Doubt { trip: 1, riders: 30 }, Doubt { trip: 4, riders: 8 }]
  expect Choice(sheet, 4, []).doubts() == [Doubt { trip: 4, riders: 8 }]
  expect Choice(sheet, each(0, 2, 3), []).doubts().is_empty()
}
