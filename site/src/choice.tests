import ./helpers { sheet_of, trip_of, written }
import ./repair { repair }

test "unfinished trips and those that are left out aren't chosen, even by name" {
  var sheet = sheet_of(["1/- -/1", "2/- -/-", "3/- -/3", "4/- -/4"])
  sheet.set_aside(2, true)
  expect Choice(sheet, none, []).trips == [0, 3]
  expect Choice(sheet, 3, []).trips == [3]
  expect Choice(sheet, each(1, 2, 4), []).trips.is_empty()
}

test "a repair that's out of date isn't used" {
  choice = Choice(sheet_of(["5/-=7 -/5"]), none, [repair(trip_of("5/- -/5"))])
  expect choice.repairs.map(it => written(it.calls)) == ["7/0 0/7"]
}
