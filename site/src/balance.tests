import ./helpers { trip_of, written }

fn balanced(text: Str) -> Text { written(balance(trip_of(text))) }

expect balanced("5/- 3/2 -/6") == "5/0 3/2 0/6"
expect balanced("2/- 4/5 -/6") == "2/0 4/2 0/4"
expect balanced("5/-=7 1/2=3 -/-") == "7/0 0/4 0/0"

test "a repair's size counts the riders that it adds and those that it takes away" {
  expect changes(trip_of("5/- 3/2 -/6"), trip_of("7/- 2/2 -/7").calls()) == 4
}
