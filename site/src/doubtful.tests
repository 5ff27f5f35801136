// What the page says of doubtful trips, in the grid, the findings and beside "Estimates from".
import random
import test_tabs { BrowserTab, css, open_tab }
import ./page_helpers { finding, finding_detail, number_in, open_sheet }

with test_tabs

fn headings(tab: BrowserTab) -> List<Text> { tab.texts(css(".counts .trip")) }

// The notice in the findings, and then each trip that's named by "Estimates from".
fn notices(tab: BrowserTab) -> List<Text> {
  named = tab.texts(css(".estimates .doubtful li"))
  expect tab.count(css(".estimates .doubtful")) == min(named.size, 1)
  tab.texts(css(".findings .doubtful")) + named
}

const one_doubtful = "1 trip in the estimates is doubtful"

fn open_with_a_lone_count() -> BrowserTab { open_sheet(["10/0 5/2 0/4 0/9", "-/- -/- -/- -/30"]) }

test "a doubtful trip counts in the results, and the page says so from any other trip" {
  tab = open_with_a_lone_count()
  tab.click("T1 on at A")
  expect finding(tab, "Journeys estimated") == "45"
  expect finding(tab, "Most crowded stretch") == "C → D"
  expect finding_detail(tab, "Most crowded stretch") == "19.5 a tram: 39 riders on 2 trams"
  expect headings(tab) == ["T1 Balances", "T2 Out by 30 Doubtful"]
  expect notices(tab) == [one_doubtful, "T2 (30 riders changed)"]
}

test "the notices follow the trips that the estimates are drawn from, and the heading doesn't" {
  tab = open_with_a_lone_count()
  tab.type("Trips to estimate from", "T1 only")
  expect notices(tab).is_empty()
  tab.type("Trips to estimate from", "T2 only")
  expect notices(tab) == [one_doubtful, "T2 (30 riders changed)"]
  tab.type("Trips to estimate from", "All trips")
  tab.click("Trip T2")
  tab.click("Leave out of the estimates")
  expect finding(tab, "Journeys estimated") == "15" and notices(tab).is_empty()
  expect headings(tab)[1] == "T2 Out by 30 Doubtful"
  tab.click("Undo")
  expect notices(tab) == [one_doubtful, "T2 (30 riders changed)"]
}

test "a trip is marked for at least 5 riders and over a tenth, once it's complete" {
  tab = open_sheet([
    "45/0=50 0/20 0/20 0/10",
    "44/0=49 0/20 0/20 0/9",
    "6/0=10 0/4 0/4 0/2",
    "1/0 0/20 -/- -/-",
  ])
  expect headings(tab) == ["T1 Out by 5", "T2 Out by 5 Doubtful", "T3 Out by 4", "T4 Unfinished"]
  expect notices(tab) == [one_doubtful, "T2 (5 riders changed)"]
}

test "a slip in the example is marked as it's typed, and cleared as it's mended" {
  tab = open_tab("/")
  before = headings(tab)
  expect notices(tab).is_empty() and not before.any(heading => heading.contains("Doubtful"))
  tab.type("06:50 off at Lighthouse", "111")
  expect headings(tab) == ["06:50 Out by 103 Doubtful"] + before[1..]
  expect notices(tab) == [one_doubtful, "06:50 (103 riders changed)"]
  expect finding(tab, "Stranded by a shorter route") == "178 riders"
  tab.type("06:50 off at Lighthouse", "11")
  expect headings(tab) == before and notices(tab).is_empty()
}

test "a doubtful trip is named even if its repair leaves no journeys to show" {
  tab = open_sheet(["30/0=0 0/0"])
  expect tab.count(css(".findings .waiting")) == 1
  expect notices(tab) == [one_doubtful, "T1 (30 riders changed)"]
}

const stops: List<Str> = ["A", "B", "C"]

fn take_a_step(tab: BrowserTab, edit rng: random.Rng, trips: Int) {
  trip = "T{rng.below(trips) + 1}"
  match rng.below(6) {
    0 => {
      tab.click("Trip {trip}")
      tab.click("Leave out of the estimates")
    }
    1 => {
      sources = tab.texts(css(".estimates option"))
      tab.type("Trips to estimate from", sources[rng.below(sources.size)])
    }
    2 => tab.press("ctrl+z")
    else => tab.type(
      "{trip} {["on", "off"][rng.below(2)]} at {stops[rng.below(stops.size)]}",
      ["", "0", "4", "5", "40"][rng.below(5)],
    )
  }
}

// This goes by the counts and corrections that the grid shows, and uses none of the page's code.
fn check_notices(tab: BrowserTab, trips: Int) {
  drawn = tab.texts(css(".counts tbody .count")).map(text => number_in(text))
  source = tab.value("Trips to estimate from")
  var named = List<Text>()
  for trip, heading in headings(tab) {
    name = "T{trip + 1}"
    var changed = 0, boarded = 0
    for line, stop in stops {
      at = 3 * (line * trips + trip)
      changed += drawn[at].abs() + drawn[at + 1].abs()
      boarded += number_in(tab.value("{name} on at {stop}")) + drawn[at]
    }

    is_marked = tab.value("{name} off at C") != "" and changed >= 5 and changed * 10 > boarded
    expect heading.contains("Doubtful") == is_marked
    is_left_out = tab.count(css(".counts .left-out [aria-label='Trip {name}']")) == 1
    if is_marked and not is_left_out and (source == "" or source == "{trip}") {
      named.push("{name} ({changed} riders changed)")
    }
  }

  finding = match named.size {
    0 => List<Text>()
    1 => [one_doubtful]
    else => ["{named.size} trips in the estimates are doubtful"]
  }

  expect notices(tab) == finding + named
}

test "after any steps, the notices cover exactly the doubtful trips in the estimates" {
  set_time_limit(180s)

  // A session takes seconds in Chromium, so there are only a few.
  var rng = random.new(each(1, 2, 3))
  trips = ["40/- 5/4 -/40", "40/- -/- -/4", "5/- 0/40 -/-", "4/- 0/0 -/9"]
  tab = open_sheet(trips)
  for _ in 0..25 {
    check_notices(tab, trips.size)
    take_a_step(tab, edit rng, trips.size)
  }
}

test "the keyboard leads from the findings to the doubtful trips, and the help explains them" {
  tab = open_with_a_lone_count()
  tab.press_in(one_doubtful, "enter")
  tab.press("tab")
  expect tab.is_focused("Trips to estimate from")
  tab.click("Help")
  expect tab.has_text(css("dialog"), "at least 5 riders, and more than a tenth of its corrected")
}

test "the grid stays where it is as a trip turns doubtful" {
  tab = open_tab("/")
  tab.resize(each(360, 1280), 1400)
  before = tab.bounding_box("06:50 on at Heron Park")
  tab.type("06:50 off at Lighthouse", "111")
  expect notices(tab).size == 2 and tab.bounding_box("06:50 on at Heron Park") == before
}

test "the notices fit a phone, even with 60 doubtful trips and a long name" {
  set_time_limit(120s)
  tab = open_sheet(List.filled(60, "-/- -/999"[..]))
  long_name = "Unbroken".repeat(12)
  tab.type("Trip name", long_name)
  tab.resize(320, 640)
  expect notices(tab)
    == ["60 trips in the estimates are doubtful", "{long_name} (999 riders changed)"]
      + List.filled_by(59, trip => "T{trip + 2} (999 riders changed)")
  for part in ["html", ".findings .doubtful", ".estimates .doubtful", ".doubtful li:first-child"] {
    expect not tab.overflows_horizontally(css(part))
  }

  tab.click("Leave out of the estimates")
  expect tab.has_text(css(".estimates .left-out"), long_name)
    and not tab.overflows_horizontally(css("html"))
}
