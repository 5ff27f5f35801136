// Replacing the sheet, opening a file and downloading one, as the page does them.
import test_tabs { BrowserTab, TestFile, css, open_tab }
import ./page_helpers {
  counts_download, drop, finding, finding_detail, journeys, journeys_download, loads, messages,
  open_in_another_browser, open_sheet, route_lead, rows_of, served_stops, stop_names, verdicts,
}

with test_tabs

const example_file: Str = embed "example.csv"

const part_trip_file =
  "Stop,T1 on,T1 off,T1 not served\nA,,,yes\nB,8,0,\nC,,,YES\nD,0,8,\nE,0,0,yes"

const totaled_file = """
  Stop,T1 on,T1 off,T2 on,T2 off,Total on,Total off
  A,5,0,4,0,9,0
  B,3,2,1,1,4,3
  C,0,6,0,4,0,10
  Total,8,8,5,5,13,13
  """

const totals_first_file = """
  Stop,TOTALS on,TOTALS off,T1 on,T1 off,T2 on,T2 off
  A,1200,0,5,0,4,0
  B,4,3,3,2,1,1
  C,0,10,0,6,0,4
  Total,13,13,8,8,5,5
  """

fn trip_names(tab: BrowserTab) -> List<Text> { tab.texts(css(".counts .trip b")) }

fn left_out_trips(tab: BrowserTab) -> List<Text> { tab.texts(css(".counts .left-out b")) }

fn expect_the_part_trip(tab: BrowserTab) {
  expect served_stops(tab) == "B, D"
  expect verdicts(tab) == ["Balances"] and journeys(tab) == "B → D 8"
  expect tab.value("T1 on at E") == "0" and tab.value("T1 off at E") == "0"
  expect tab.count(css(".impossible")) == 0
}

// Replacing the sheet.

test "the example only replaces someone's work if they agree" {
  tab = open_sheet(["5/- -/5"])
  answer = each("Cancel", "Replace")
  tab.click("New")
  tab.click("The example")
  tab.click(answer)
  expect verdicts(tab).size == (if answer == "Cancel" { 1 } else { 6 })
}

test "a line whose stops are typed in isn't replaced unasked, even before it has counts" {
  tab = open_sheet(["-/- -/- -/-"])
  tab.click("New")
  tab.click("The example")
  expect tab.is_visible("Replace")
}

test "whatever someone has put in a sheet, each way of replacing it warns them first" {
  set_time_limit(120s)
  tab = open_tab("/")
  work =
    each("nothing", "Sheet name", "Trip name", "Room on a tram", "06:50 on at Central", "stops")
  if work == "stops" {
    tab.click("New")
    tab.click("Blank sheet…")
    tab.type("Stops, one to a line", "Foot\nSummit")
    tab.click("Start counting")
  } else if work != "nothing" {
    tab.type(work, "7")
    tab.press("enter")
  }

  way = each("The example", "Blank sheet…", "a file")
  if way == "a file" {
    drop(tab, "new.csv", "Stop,X on,X off\nP,1,\nQ,,1")
  } else {
    tab.click("New")
    tab.click(way)
  }

  expect tab.has_text(css("body"), "To keep it, download it first.") == (work != "nothing")
}

test "opening a sheet forgets the trip and the route that were chosen in the last" {
  tab = open_sheet(["5/- 0/0 -/5", "2/- 0/0 -/2"])
  tab.type("Trips to estimate from", "T2 only")
  tab.type("Last stop", "2")
  drop(tab, "new.csv", "Stop,X on,X off,Y on,Y off\nP,1,,2,\nQ,0,0,0,0\nR,,1,,2")
  tab.click("Replace")
  expect route_lead(tab) == "Running only P → Q strands 3 of 3 riders (100%)."
}

// Opening a file, or refusing it.

test "the Open button takes a file" {
  tab = open_tab("/")
  tab.add_file("Hill.csv", "text/csv", "Stop,X on,X off\nP,4,\nQ,,4".bytes)
  tab.type(css("input[type=file]"), "Hill.csv")
  expect tab.value("Sheet name") == "Hill" and tab.value("X on at P") == "4"
}

test "a file that can't be read leaves the sheet alone, and the page says why" {
  tab = open_sheet(["5/- -/5"])
  drop(tab, "words.csv", "Stop,X on,X off\nA,five,\nB,,5")
  expect tab.has_text(css(".toasts"), "words.csv wasn't opened. “five”, under “X on” at A")
  drop(tab, "old.csv", [0xff, 0x41])
  expect tab.has_text(css(".toasts"), "old.csv wasn't opened. Save it as “CSV UTF-8” first.")
  expect tab.value("T1 on at A") == "5" and tab.is_disabled("Undo")
}

test "a file with a bad choice of stops leaves the sheet alone, and the page names the trip" {
  tab = open_sheet(["5/- -/5"])
  (good, bad, reason) = each(
    ("YES", "maybe", "“maybe”, under “T1 not served” at C"),
    ("B,8,0,", "B,8,0,yes", "T1 serves fewer than two stops."),
  )
  drop(tab, "Part.csv", part_trip_file.replace(good, bad))
  expect tab.has_text(css(".toasts"), "Part.csv wasn't opened. {reason}")
  expect tab.value("T1 on at A") == "5" and tab.is_disabled("Undo")
}

test "a file's empty columns are skipped, but a count with no heading is refused by its column" {
  tab = open_tab("/")
  file = "Stop,T1 on,,T1 off,,\nA,10,,0,,\nB,5,,2,,\nC,0,,4,,\nD,0,,9,,"
  drop(tab, "gaps.csv", file)
  expect tab.value("Sheet name") == "gaps"
  drop(tab, "stray.csv", file.replace("B,5,,2,,", "B,5,,2,7,"))
  expect tab.is_visible(
    "stray.csv wasn't opened. The row for B has “7” in column 5, which has no heading."
  )

  expect tab.value("Sheet name") == "gaps"
  expect stop_names(tab) == ["A", "B", "C", "D"]
  expect ["A", "B", "C", "D"].map(
    stop => "{tab.value("T1 on at {stop}")}/{tab.value("T1 off at {stop}")}"
  ) == ["10/0", "5/2", "0/4", "0/9"]
}

test "a heading's capitals don't matter for “left out”, but they do for a trip's counts" {
  tab = open_tab("/")
  drop(tab, "bad.csv", "Stop,Early on,EARLY off\nA,5,0\nB,0,5")
  expect tab.is_visible(
    "bad.csv wasn't opened. Early needs an “on” and an “off” column, side by side."
  )
  headings = "Stop,Early on,Early off,EARLY LEFT OUT,Late on,Late off,late left out"
  drop(tab, "new.csv", "{headings}\nA,5,0,YES,3,0,No\nB,0,5,,0,3,")
  expect trip_names(tab) == ["Early", "Late"] and left_out_trips(tab) == ["Early"]
  expect finding(tab, "Journeys estimated") == "3"
  expect finding_detail(tab, "Journeys estimated") == "from 1 trip"
}

test "a “left out” column may be among its trip's others, but not before them" {
  tab = open_tab("/")
  drop(tab, "bad.csv", "Stop,T1 left out,T1 on,T1 off\nA,yes,5,0\nB,,0,5")
  expect tab.has_text(css(".toasts"), "bad.csv wasn't opened. The heading “T1 left out” should be")
  drop(tab, "new.csv", "Stop,T1 on,T1 left out,T1 off\nA,5,yes,0\nB,0,,5")
  expect verdicts(tab) == ["Balances"] and left_out_trips(tab) == ["T1"]
}

test "a file of a million bytes opens, and one that's larger doesn't" {
  tab = open_tab("/")
  largest = "Stop,T1 on,T1 off\nA,5,0\nB,0,5".pad_end(1_000_000)
  drop(tab, "largest.csv", largest)
  drop(tab, "larger.csv", "{largest} ")
  expect tab.is_visible("larger.csv wasn't opened. It's too large.")
  expect tab.value("Sheet name") == "largest" and finding(tab, "Journeys estimated") == "5"
}

// Skipping a file's totals.

test "the example's file opens the same with a row of totals, and the page says that it's skipped" {
  totals = each("", "Total,72,75,,112,112,,165,164,,219,214,,166,173,,121,121,\n")
  tab = open_tab("/")
  drop(tab, "Harbor.csv", "{example_file}{totals}")
  expect tab.value("Sheet name") == "Harbor" and stop_names(tab).size == 10
  expect finding(tab, "Journeys estimated") == "864"
  expect finding(tab, "Most crowded stretch") == "Market Hall → Central"
  expect finding_detail(tab, "Most crowded stretch") == "86.2 a tram: 517 riders on 6 trams"
  expect tab.is_visible("The row of totals at the end of Harbor.csv was skipped.") == (totals != "")
}

test "a row of totals is skipped whatever it holds, but only once the file is opened" {
  tab = open_sheet(["5/- -/5"])
  drop(tab, "new.csv", "Stop,T1 on,T1 off\nA,10,0\nB,5,2\nC,0,4\nD,0,9\nTOTALS,1500,n/a\n,,")
  expect not tab.has_text(css("body"), "was skipped")
  answer = each("Cancel", "Replace")
  tab.click(answer)
  expect tab.has_text(css("body"), "was skipped") == (answer == "Replace")
  if answer == "Cancel" { return }
  expect stop_names(tab) == ["A", "B", "C", "D"]
  expect verdicts(tab) == ["Balances"]
  expect finding(tab, "Journeys estimated") == "15"
  expect finding(tab, "Most crowded stretch") == "B → C"
  expect finding_detail(tab, "Most crowded stretch") == "13.0 a tram: 13 riders on 1 tram"
}

test "a stop called Total partway along is a stop, and so is a last one that only starts so" {
  tab = open_tab("/")
  drop(tab, "new.csv", "Stop,T1 on,T1 off\nA,10,0\nTotal,5,2\nC,0,4\nTotal Garage,0,9")
  expect stop_names(tab) == ["A", "Total", "C", "Total Garage"]
  expect finding(tab, "Journeys estimated") == "15" and not tab.has_text(css("body"), "was skipped")
}

test "columns of totals aren't a trip, and the page says that they're skipped" {
  tab = open_tab("/")
  drop(tab, "new.csv", each(totaled_file, totals_first_file))
  expect stop_names(tab) == ["A", "B", "C"]
  expect trip_names(tab) == ["T1", "T2"] and journeys(tab) == "A → B 3, A → C 6, B → C 4"
  expect tab.is_visible("The row of totals at the end of new.csv was skipped.")
  expect tab.is_visible("The columns of totals in new.csv were skipped.")
}

test "a load is skipped if it's a total or is “(corrected)”, and any other is refused" {
  (heading, message) = each(
    ("Total load", "The columns of totals in new.csv were skipped."),
    ("T1 load (corrected)", ""),
    ("T1 load", "new.csv wasn't opened. The heading “T1 load” should be"),
    ("T1 load (Corrected)", "new.csv wasn't opened. The heading “T1 load (Corrected)” should be"),
  )
  tab = open_tab("/")
  drop(tab, "new.csv", "Stop,T1 on,T1 off,{heading}\nA,5,0,5\nB,0,5,0")
  expect if message == "" { messages(tab) == "" } else { messages(tab).contains(message) }
  if message.contains("wasn't opened") {
    expect tab.is_disabled("Undo")
  } else {
    expect trip_names(tab) == ["T1"] and journeys(tab) == "A → B 5"
  }
}

test "a file's only trip is kept, even if it's called Total" {
  tab = open_tab("/")
  drop(tab, "new.csv", "Stop,Total on,Total off\nA,9,0\nB,4,3\nC,0,10")
  expect trip_names(tab) == ["Total"] and journeys(tab) == "A → B 3, A → C 6, B → C 4"
  expect not tab.has_text(css("body"), "skipped")
}

// Downloading, and opening a download again.

test "the journeys that are downloaded are those on the page" {
  tab = open_sheet(["5/- -/5", "2/-=3 -/2"])
  tab.type("Trips to estimate from", "T2 only")
  file = journeys_download(tab)
  expect file.name == "Test Line T2 journeys.csv" and rows_of(file) == ["A,B,3"]
}

test "the downloads of a sheet with no name are called Counts" {
  tab = open_tab("/")
  tab.type("Sheet name", "")
  expect counts_download(tab).name == "Counts.csv"
  expect journeys_download(tab).name == "Counts journeys.csv"
}

test "a download opens again with its counts, and not their corrections" {
  tab = open_sheet(["5/-=7 -/6"])
  file = counts_download(tab)
  expect file.name == "Test Line.csv" and rows_of(file)[0] == "A,5,,7,7,0,7"

  other = open_in_another_browser(file)
  expect other.value("Sheet name") == "Test Line" and other.value("T1 on at A") == "5"
  expect verdicts(other) == ["Out by 3"]
}

test "a download opens again with the same findings" {
  tab = open_sheet(["100/- -/100", "900/- -/9"])
  tab.click("Leave out of the estimates")
  tab.type("Room on a tram", "80")
  tab.press("enter")
  other = open_in_another_browser(counts_download(tab))
  expect other.texts(css(".crowding-lead")) == [
    "A → B is the most crowded stretch, with 100 riders on 1 tram, or 100.0 a tram, which is 125% of the tram's room.",
  ]
}

test "a trip's stops are opened from a file, and outlast a reload and a download" {
  tab = open_tab("/")
  drop(tab, "Part.csv", part_trip_file)
  expect_the_part_trip(tab)
  tab.reload()
  expect_the_part_trip(tab)
  other = open_in_another_browser(counts_download(tab))
  expect_the_part_trip(other)
  expect other.stored(:unsent, "sheet") == tab.stored(:unsent, "sheet")
}

test "a trip that's called Total is kept in the page's own download" {
  tab = open_tab("/")
  drop(tab, "new.csv", totaled_file)
  tab.click("Trip T2")
  tab.type("Trip name", "Total")
  other = open_in_another_browser(counts_download(tab))
  expect trip_names(other) == ["T1", "Total"] and finding(other, "Journeys estimated") == "13"
  expect not other.has_text(css("body"), "skipped")
}

test "a download opens again if a trip that's left out has a space after its name" {
  tab = open_tab("/")
  tab.type("Trip name", "06:50 ")
  tab.click("Leave out of the estimates")
  other = open_in_another_browser(TestFile { ..counts_download(tab), name: "Harbor.csv" })
  expect other.value("Sheet name") == "Harbor"
  expect left_out_trips(other) == ["06:50"]
  expect finding(other, "Journeys estimated") == "791"
  expect finding_detail(other, "Journeys estimated") == "from 5 trips"
  expect verdicts(other) == verdicts(tab) and loads(other) == loads(tab)
}
