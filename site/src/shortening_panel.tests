import test_tabs { css }
import ./page_helpers { four_stop_trip, open_sheet, route_lead }

with test_tabs

test "the first route drops the last stop" {
  tab = open_sheet([four_stop_trip])
  expect route_lead(tab) == "Running only A → C strands 11 of 18 riders (61%)."
  expect tab.texts(css("#shortening .closed")) == ["D"]
  expect tab.count(css("#shortening path.marked")) == 3
}

test "cutting both ends counts each stranded rider once" {
  tab = open_sheet([four_stop_trip])
  tab.type("First stop", "1")
  expect route_lead(tab) == "Running only B → C strands 17 of 18 riders (94%)."
  expect tab.texts(css(".breakdown dd")) == ["1", "6", "7", "4"]
  expect tab.texts(css("#shortening .closed")) == ["A", "D"]
  expect tab.texts(css("#shortening .line-map li:not(.cut)")) == ["B"]
  expect tab.attribute(css("#shortening path:not(.marked)"), "d") == "M 1 3 A 0.5 1 0 0 1 2 3"
}

test "the whole route strands nobody" {
  tab = open_sheet([four_stop_trip])
  tab.type("Last stop", "3")
  expect route_lead(tab) == "Running only A → D strands 0 of 18 riders (0%)."
}

test "the table has the cost of cutting back to each stop, from either end" {
  tab = open_sheet([four_stop_trip])
  expect tab.texts(css(".cuts td")).join(" ").trim() == "A 0 18 B 10 14 C 13 11 D 18 0"
}
