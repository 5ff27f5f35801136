import test_tabs { BrowserTab, css }
import ./page_helpers { finding, finding_detail, open_sheet }

with test_tabs

// The loads are 90, 30 and 10 for the second trip, and 10, 80 and 15 for the third once it's
// corrected. So the fullest tram isn't on the most crowded stretch.
const trips: List<Str> = ["500/- -/- -/- -/-", "90/- 0/60 0/20 -/10", "10/-=10 68/0=80 0/65 -/15"]

test "the most crowded stretch and the fullest tram come from the usable trips, as corrected" {
  tab = open_sheet(trips)
  expect tab.texts(css(".crowding-lead")) == [
    "B → C is the most crowded stretch, with 110 riders on 2 trams, or 55.0 a tram. The fullest tram is T2, which leaves A with 90 aboard, or 60% of its room.",
  ]
  expect tab.texts(css(".total-bars b")) == ["100", "110", "25"]
  expect tab.texts(css(".total-bars .peak")) == ["110"]
  expect tab.attribute(css(".total-bars > :first-child .bar"), "style") == "height: 90.9%;"
  expect tab.texts(css(".trip-loads div")) == ["90", "30", "10", "T2", "10", "80", "15", "T3"]
}

test "one trip has its own most crowded stretch" {
  tab = open_sheet(trips)
  tab.type("Trips to estimate from", "T2 only")
  expect tab.texts(css(".crowding-lead")) == [
    "A → B is the most crowded stretch, with 90 riders on 1 tram, or 90.0 a tram, which is 60% of the tram's room.",
  ]
}

test "a load is marked if it's over the tram's room, which can't be zero" {
  tab = open_sheet(trips)
  expect tab.count(css(".over")) == 0
  tab.type("Room on a tram", "80")
  tab.press("enter")
  expect tab.texts(css(".over")) == ["90"]
  tab.type("Room on a tram", "0")
  tab.press("enter")
  tab.reload()
  expect tab.value("Room on a tram") == "80"
}

test "on a long, busy line, the stretches' totals don't run into each other" {
  tab = open_sheet(List.filled(10, "200/- {"0/0 ".repeat(38)}-/200"[..]))
  boxes = tab.bounding_boxes(css(".total-bars b"))
  expect not boxes[0].overlaps(boxes[1])
}

test "how full each tram is can be found without a mouse" {
  tab = open_sheet(trips)
  tab.press_in("Show loads as a share of the room", "space")
  expect tab.texts(css(".trip-loads td")) == ["60%", "20%", "7%", "7%", "53%", "10%"]
  tab.press("space")
  expect tab.texts(css(".trip-loads td")) == ["90", "30", "10", "10", "80", "15"]
}

fn open_with_an_extra(riders: Int) -> BrowserTab {
  open_sheet(["30/0 0/10 0/0 0/10 0/10", "x {riders}/0 0/0 0/{riders} x"])
}

test "the most crowded stretch has the most riders per tram, and not the most riders" {
  tab = open_with_an_extra(16)
  expect tab.texts(css(".total-bars b")) == ["30", "36", "36", "10"]
  expect tab.texts(css(".tram-counts td")) == ["1", "2", "2", "1"]
  expect tab.texts(css(".total-bars .peak")) == ["30"]
  expect finding(tab, "Most crowded stretch") == "A → B"
  expect finding_detail(tab, "Most crowded stretch") == "30.0 a tram: 30 riders on 1 tram"
  expect tab.texts(css(".crowding-lead")) == [
    "A → B is the most crowded stretch, with 30 riders on 1 tram, or 30.0 a tram. The fullest tram is T1, which leaves A with 30 aboard, or 20% of its room.",
  ]
  tab.type("Trips to estimate from", "T2 only")
  expect finding(tab, "Most crowded stretch") == "B → C"
  expect finding_detail(tab, "Most crowded stretch") == "16.0 a tram: 16 riders on 1 tram"
  expect tab.texts(css(".tram-counts td")) == ["0", "1", "1", "0"]
}

test "a tie in riders per tram goes to the first stretch, and one more rider breaks it" {
  (riders, stretch, figures) = each(
    (40, "A → B", "30.0 a tram: 30 riders on 1 tram"),
    (41, "B → C", "30.5 a tram: 61 riders on 2 trams"),
  )
  tab = open_with_an_extra(riders)
  expect finding(tab, "Most crowded stretch") == stretch
  expect finding_detail(tab, "Most crowded stretch") == figures
}

test "a stretch that a tram doesn't run over looks different from one that it runs empty" {
  tab = open_sheet(["x 0/0 9/0 x 0/9 x", "5/0 0/- x x x x"])
  expect tab.texts(css(".trip-loads td")) == ["–", "0", "9", "9", "–"]
  expect tab.texts(css(".tram-counts td")) == ["0", "1", "1", "1", "0"]
  expect tab.count(css(".trip-loads .not-run")) == 2
    and tab.count(css(".tram-counts .not-run")) == 2
  tab.click("Show loads as a share of the room")
  expect tab.texts(css(".trip-loads td")) == ["–", "0%", "6%", "6%", "–"]
}

test "the totals have room even if the most crowded stretch has few riders" {
  tab = open_sheet(
    ["999/- -/999 {"x ".repeat(38)}"[..]] + List.filled(12, "x 900/- {"0/0 ".repeat(37)}-/900"[..])
  )
  boxes = tab.bounding_boxes(css(".total-bars b"))
  expect finding(tab, "Most crowded stretch") == "A → B" and not boxes[1].overlaps(boxes[2])
}

test "the findings give all of the crowding's figures on any screen, and the grid stays put" {
  tab = open_sheet(["999/- 999/0 -/-"])
  tab.resize(each(320, 810, 1280), 1400)
  before = tab.bounding_box("T1 on at A")
  tab.type("T1 off at C", "999")
  expect finding(tab, "Most crowded stretch") != ""
    and finding_detail(tab, "Most crowded stretch") != ""
  expect tab.bounding_box("T1 on at A").y == before.y
  expect not tab.overflows_horizontally(css(".findings [href='#crowding'] span"))
}
