// What the grid, the trip's panel and the journeys show of a trip that serves part of the line.
import test_tabs { BrowserTab, css }
import ./page_helpers { corrections, journeys, lit_loads, loads, open_sheet, route_lead, verdicts }

with test_tabs

// The first trip's Load column, with its blanks.
fn load_column(tab: BrowserTab) -> List<Text> { tab.texts(css(".counts tbody tr > :nth-child(5)")) }

test "a trip that starts late is given no riders before its first stop" {
  tab = open_sheet(["x x 20/0=23 10/5 0/28"])
  expect verdicts(tab) == ["Out by 3"] and corrections(tab) == ["C on: 20 → 23"]
  expect journeys(tab) == "C → D 5, C → E 18, D → E 10"
  expect load_column(tab)[..2] == ["", ""] and loads(tab) == ["20 →23", "28", "0"]
  expect tab.texts(css(".trip-bars > div")) == ["", "", "23", "28", "0"]
  expect tab.texts(css(".trip-panel .line-map .closed")) == ["A", "B"]
  expect tab.texts(css(".tram-counts td")) == ["0", "0", "1", "1"]
  tab.type("Last stop", "4")
  tab.type("First stop", "2")
  expect route_lead(tab) == "Running only C → E strands 0 of 33 riders (0%)."
  tab.type("T1 head count at C", "")
  expect verdicts(tab) == ["Out by 3"]
  expect corrections(tab) == ["C on: 20 → 21", "D on: 10 → 11", "E off: 28 → 27"]
}

test "a trip that turns back early is complete, and empty, at its own last stop" {
  tab = open_sheet(["12/0 6/4 0/14 x x"])
  expect verdicts(tab) == ["Balances"] and load_column(tab) == ["12", "14", "0", "", ""]
  expect journeys(tab) == "A → B 4, A → C 8, B → C 6"
  tab.type("T1 off at C", "")
  expect verdicts(tab) == ["Unfinished"]
  expect tab.has_text(css(".trip-panel"), "a count under Off at its last stop, C.")
  tab.type("T1 off at C", "14")
  tab.type("T1 on at C", "2")
  expect verdicts(tab) == ["Out by 2"] and corrections(tab) == ["C on: 2 → 0"]
  expect tab.texts(css(".problems li")) == ["C: The trip ends with 2 riders still aboard."]
}

test "riders stay aboard through a skipped stop, and a count there lights up by itself" {
  tab = open_sheet(["20/0 10/5 x 5/10 0/20"])
  rides = "A → B 5, A → D 6, A → E 9, B → D 4, B → E 6, D → E 5"
  expect verdicts(tab) == ["Balances"] and journeys(tab) == rides
  expect load_column(tab) == ["20", "25", "25", "20", "0"]
  tab.type("T1 on at C", "6")
  expect tab.value("T1 on at C") == "6" and corrections(tab) == ["C on: 6 → 0"]
  expect tab.texts(css(".impossible")) == ["−6"] and tab.count(css(".boardings.impossible")) == 1
  expect tab.texts(css(".problems li"))
    == ["C: 6 riders got on, but the trip doesn't serve this stop."]
  expect load_column(tab) == ["20", "25", "25", "20", "0"] and journeys(tab) == rides
  expect tab.texts(css(".counts .trip")) == ["T1 Out by 6 Doubtful"]
  expect tab.texts(css(".counts tfoot .figures")) == ["41 →35", "35"]
}

test "counts beyond a trip's ends are visible, and are lit unless they're 0, with no load" {
  tab = open_sheet(["x0/2 5/0 0/7 x3/0 x0/0"])
  expect ["off at A", "on at D", "off at D"].map(count => tab.value("T1 {count}"))
    == ["2", "3", "0"]
  expect tab.texts(css(".count.impossible")) == ["−2", "−3"]
  expect loads(tab) == ["5 →6", "−2 →0"] and lit_loads(tab) == ["−2 →0"]
  expect tab.texts(css(".trip-bars > div")) == ["", "6", "0", "", ""]
  expect tab.texts(css(".problems li")) == [
    "A: 2 riders got off, but the trip doesn't serve this stop.",
    "C: 7 riders got off, with 5 aboard.",
    "D: 3 riders got on, but the trip doesn't serve this stop.",
  ]
}

test "the grid shows where a trip doesn't call, and takes no head count there or at its last stop" {
  tab = open_sheet(["x 5/0 x 0/5 x"])
  for stop, is_served in [false, true, false, true, false] {
    name = ["A", "B", "C", "D", "E"][stop]
    marked = tab.count(css(".counts tbody tr:nth-child({stop + 1}) .count.unserved"))
    expect marked == (if is_served { 0 } else { 3 })
    expect (tab.attribute("T1 on at {name}", "aria-description") == "Not served") != is_served
    tab.press_in("T1 head count at {name}", "5")
    expect tab.value("T1 head count at {name}") == (if name == "B" { "5" } else { "" })
  }
}

test "a block is pasted over stops that aren't served, unless it has a head count where none can be" {
  tab = open_sheet(["5/0 x 0/5 x"])
  (text, reason) = each(
    ("5\t0\t5\n\t\t5", "It has a head count at B, which T1 doesn't serve."),
    ("5\n\n0\t5\t0", "It has a head count at the last stop of T1, which is C."),
  )
  tab.paste("T1 on at A", text)
  expect tab.has_text(css(".toasts"), reason) and tab.is_disabled("Undo")
  tab.paste("T1 on at A", "7\t0\t7\n0\t2\t\n0\t7\t\n")
  expect tab.value("T1 off at B") == "2" and corrections(tab) == ["B off: 2 → 0"]
}
