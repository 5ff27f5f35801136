import test_tabs { css, open_blank_tab, open_tab }
import ./page_helpers {
  corrections, counts_download, drop, finding, finding_detail, journeys, journeys_download,
  journeys_lead, lit_loads, open_sheet, route_lead, rows_of, verdicts,
}

with test_tabs

test "a first visit shows the example, with some trips to repair" {
  expect verdicts(open_tab("/"))
    == ["Out by 3", "Balances", "Out by 5", "Out by 5", "Out by 7", "Balances"]
}

test "the example in README.md runs as shown" {
  file = """
    Stop,08:00 on,08:00 off,08:00 head count
    Park,10,0,
    Mill,6,3,15
    Market,2,9,
    Harbor,0,7,
    """
  tab = open_tab("/")
  drop(tab, "Hill.csv", file)
  expect lit_loads(tab) == ["13 →15", "1 →0"]
  expect corrections(tab) == ["Park on: 10 → 11", "Mill on: 6 → 7", "Market off: 9 → 10"]
  expect journeys(tab)
    == "Park → Mill 3, Park → Market 5, Park → Harbor 3, "
      + "Mill → Market 5, Mill → Harbor 2, Market → Harbor 2"
  expect finding(tab, "Most crowded stretch") == "Mill → Market"
  expect finding_detail(tab, "Most crowded stretch") == "15.0 a tram: 15 riders on 1 tram"
  expect route_lead(tab) == "Running only Park → Market strands 7 of 20 riders (35%)."
}

test "the findings at the top are the results further down" {
  tab = open_sheet(["10/- 3/4 5/3 -/11", "5/-=7 0/0 0/7 -/0", "1/- 0/4 -/- -/-"])
  expect tab.texts(css(".findings b")) == ["2 of 3", "25", "A → B", "11 riders"]
  expect tab.texts(css(".findings span")) == [
    "5 riders added or taken away",
    "from 2 trips",
    "8.5 a tram: 17 riders on 2 trams",
    "if it's A → C",
  ]
}

test "in a tie, the most common journey is the first to end, and the fullest tram is the first" {
  tab = open_tab("/")
  drop(tab, "new.csv", "Stop,T1 on,T1 off,T2 on,T2 off\nA,5,0,0,0\nB,0,0,5,0\nC,0,0,0,5\nD,0,5,0,0")
  expect journeys_lead(tab) == "The most common journey is B → C, with 5 of 10 riders."
  expect tab.has_text(
    css(".crowding-lead"),
    "The fullest tram is T1, which leaves A with 5 aboard,",
  )
  expect rows_of(journeys_download(tab)) == ["A,D,5", "B,C,5"]
}

// The example, as the page saved it before a trip could serve just some stops.
const saved_example: Str = embed "saved_example.json"

test "the example gives the same results as it did before trips had their own stops" {
  tab = open_blank_tab()
  is_saved = each(false, true)
  if is_saved {
    tab.store(:local, "sheet", saved_example.replace("Harbor Line", "Old Line"))
  }

  tab.visit("/")
  expect tab.value("Sheet name").starts_with("Old Line") == is_saved
  expect finding(tab, "Journeys estimated") == "864"
  expect finding(tab, "Most crowded stretch") == "Market Hall → Central"
  expect finding(tab, "Stranded by a shorter route") == "123 riders"
  expect tab.has_text(css(".crowding-lead"), "with 517 riders on 6 trams, or 86.2 a tram.")
  expect tab.count(css(".unserved, .not-run, .unreadable")) == 0
  expect not counts_download(tab).text().contains("not served")
}

test "with no complete trip, the only finding is about the counts" {
  expect open_sheet(["-/- -/-"]).texts(css(".findings b")) == ["0 of 1"]
}

test "the help opens and closes" {
  tab = open_tab("/")
  tab.click("Help")
  expect tab.is_visible("Typing counts") and tab.is_visible("Trips that serve part of the line")
  expect tab.has_text(css("dialog"), "To see neighboring stops as one place")
  tab.click("Close")
  expect not tab.is_visible("Typing counts")
}

test "if the saved sheet is damaged, the page says so and shows the example" {
  tab = open_sheet(["5/- -/5"])
  expect tab.count(css(".unreadable")) == 0
  tab.store(:unsent, "sheet", "\{broken")
  tab.reload()
  expect tab.count(css(".unreadable")) == 1 and verdicts(tab).size == 6
}

test "the page fits a phone" {
  tab = open_tab("/")
  tab.resize(360, 740)
  expect not tab.overflows_horizontally(css("html"))
}

test "clicking and typing at random never breaks the page" {
  set_time_limit(120s)
  open_sheet(["5/- 1/2 -/4", "3/-=4 -/- -/-"]).run_random_steps(150)
}

test "the largest sheet adds up, and can't be made larger" {
  set_time_limit(180s)

  // On each trip 30 board at the first stop, and 5 change at each of the next 58. One exit is
  // missed.
  trip = "30/- {"5/5 ".repeat(58)}-/29"
  tab = open_sheet(List.filled(60, trip[..]))
  expect finding(tab, "Trips to repair") == "60 of 60"
  expect finding(tab, "Journeys estimated") == "19,140"
  expect tab.is_disabled(css("#counts > header .primary"))
}

test "each figure in a drawing has room, on any length of line and width of screen" {
  set_time_limit(120s)
  (stops, trips, riders) = each((10, 6, 200), (40, 1, 888), (60, 12, 999))
  tab = open_sheet(List.filled(trips, "{riders}/- {"0/0 ".repeat(stops - 2)}-/{riders}"[..]))
  for width in [360, 1280] {
    tab.resize(width, 800)
    for figures in [".trip-bars b", ".total-bars b"] {
      boxes = tab.bounding_boxes(css(figures))
      for at in 1..boxes.size { expect not boxes[at - 1].overlaps(boxes[at]) }
    }

    expect not tab.overflows_horizontally(css(".trip-loads .heat"))
    expect not tab.overflows_horizontally(css("html"))
  }
}

// A tooltip on something that can't take the focus is for the mouse alone.
test "whatever a tooltip says, the keyboard has a way to find out" {
  tab = open_tab("/")
  mouse_only = "[data-tip]:not(button)"

  // The trip's panel explains each lit load, a checkbox gives the loads' shares, and the help
  // explains the headings.
  expect tab.count(css("{mouse_only}:not(.counts .impossible, .trip-loads td, .measures th)")) == 0
  tab.click("Help")
  for heading in tab.texts(css(".measures {mouse_only}")) {
    expect tab.has_text(css("dialog"), "Under {heading}")
  }
}
