fn spans(joins: Joins) -> Text { joins.places().map(it => "{it.first}-{it.last}").join(" ") }

test "a stop that isn't joined is a place by itself" { expect spans(Joins(3)) == "0-0 1-1 2-2" }

test "there can be several joined places, and separating splits one in two" {
  var joins = Joins(7)
  for stop in [5, 0, 2, 1] { expect joins.join(stop) }
  expect spans(joins) == "0-3 4-4 5-6"
  joins.separate(1)
  expect spans(joins) == "0-1 2-3 4-4 5-6"
}

test "a join that would leave one place is refused" {
  var joins = Joins(4)
  expect joins.join(0) and joins.join(2) and not joins.join(1)
  expect spans(joins) == "0-1 2-3"
}

test "a line of two stops can't have a join" {
  var joins = Joins(2)
  expect not joins.join(0)
}
