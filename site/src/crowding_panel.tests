import test_tabs { css }
import ./page_helpers { open_sheet }

with test_tabs

// The loads are 90, 30 and 10 for the second trip, and 10, 80 and 15 for the third once it's
// corrected. So the fullest tram isn't on the most crowded stretch.
const trips: List<Str> = ["500/- -/- -/- -/-", "90/- 0/60 0/20 -/10", "10/-=10 68/0=80 0/65 -/15"]

test "the most crowded stretch and the fullest tram come from the usable trips, as corrected" {
  tab = open_sheet(trips)
  expect tab.texts(css(".crowding-lead")) == [
    "B → C is the most crowded stretch, with 110 riders over 2 trips. The fullest tram is T2, which leaves A with 90 aboard, or 60% of its room.",
  ]
  expect tab.texts(css(".total-bars b")) == ["100", "110", "25"]
  expect tab.texts(css(".total-bars .peak")) == ["110"]
  expect tab.attribute(css(".total-bars > :first-child .bar"), "style") == "height: 90.9%;"
  expect tab.texts(css(".trip-loads div")) == ["90", "30", "10", "T2", "10", "80", "15", "T3"]
}

test "one trip has its own most crowded stretch" {
  tab = open_sheet(trips)
  tab.type("Trips to estimate from", "T2 only")
  expect tab.texts(css(".crowding-lead"))
    == ["A → B is the most crowded stretch, with 90 riders, which is 60% of the tram's room."]
}

test "a load is marked if it's over the tram's room, which can't be zero" {
  tab = open_sheet(trips)
  expect tab.count(css(".over")) == 0
  tab.type("Room on a tram", "80")
  tab.press("enter")
  expect tab.texts(css(".over")) == ["90"]
  tab.type("Room on a tram", "0")
  tab.press("enter")
  tab.reload()
  expect tab.value("Room on a tram") == "80"
}

test "on a long, busy line, the stretches' totals don't run into each other" {
  tab = open_sheet(List.filled(10, "200/- {"0/0 ".repeat(38)}-/200"[..]))
  boxes = tab.bounding_boxes(css(".total-bars b"))
  expect not boxes[0].overlaps(boxes[1])
}

test "how full each tram is can be found without a mouse" {
  tab = open_sheet(trips)
  tab.press_in("Show loads as a share of the room", "space")
  expect tab.texts(css(".trip-loads td")) == ["60%", "20%", "7%", "7%", "53%", "10%"]
  tab.press("space")
  expect tab.texts(css(".trip-loads td")) == ["90", "30", "10", "10", "80", "15"]
}
