import test_tabs { css, open_tab, role }
import ./page_helpers { counts_download, lit_loads, loads, open_sheet, rows_of, verdicts }

with test_tabs

test "the grid shows the counts, with the corrections beside them" {
  tab = open_sheet(["30/- 10/0 0/9 -/23"])
  expect tab.value("T1 on at A") == "30" and tab.value("T1 off at D") == "23"
  expect tab.texts(css(".count.boardings ins")) == ["−3", "−1"]
  expect tab.texts(css(".count.exits ins")) == ["+1", "+3"]
  expect loads(tab) == ["30 →27", "40 →36", "31 →26", "8 →0"]
  expect tab.texts(css(".counts tfoot .figures")) == ["40 →36", "32 →36"]
  expect lit_loads(tab) == ["8 →0"] and verdicts(tab) == ["Out by 8"]
}

test "a wide correction leaves the whole of its count in sight" {
  tab = open_sheet(["999/999=0 -/0"])
  tab.resize(each(360, 1280), 800)
  for cell in [".count.boardings.corrected", ".count.exits.corrected"] {
    (count, correction) = (css("{cell} input"), css("{cell} ins"))
    expect tab.value(count) == "999" and tab.texts(correction) == ["−999"]
    expect not tab.overflows_horizontally(count)
    box = tab.bounding_box(count)
    expect box.x + box.width <= tab.bounding_box(correction).x
  }
}

test "an impossible load lights up before the field is left, and goes out once it's mended" {
  tab = open_sheet(["5/- 0/2 -/3"])
  expect lit_loads(tab).is_empty() and verdicts(tab) == ["Balances"]
  tab.type("T1 off at B", "6")
  expect lit_loads(tab) == ["−1 →2", "−4 →0"]
  expect tab.has_text(css(".counts"), "6 riders got off, with 5 aboard.")
  tab.type("T1 off at B", "2")
  expect lit_loads(tab).is_empty()
}

test "a head count moves the correction to its own side" {
  tab = open_sheet(["40/- 3/2 -/43"])
  tab.type("T1 head count at A", "40")
  expect loads(tab) == ["40", "41", "−2 →0"]
  tab.type("T1 head count at A", "42")
  expect loads(tab) == ["40 →42", "43", "0"] and lit_loads(tab) == ["40 →42"]
}

test "a trip that's half typed has no loads further on, and needn't end empty" {
  tab = open_sheet(["5/- 1/2 -/- -/-", "-/- -/- -/- -/-"])
  expect loads(tab) == ["5", "4"] and lit_loads(tab).is_empty()
  expect verdicts(tab) == ["Unfinished", "No counts yet"]
}

test "an unfinished trip is shown as far as its last count, of whichever kind" {
  (last, load, corrected, row) = each(
    ("0/-", "5", "5", "C,0,,,0,0,5"),
    ("-/0", "5", "5", "C,,0,,0,0,5"),
    ("-/-=0", "5 →0", "0", "C,,,0,0,5,0"),
    ("-/-=9", "5 →9", "9", "C,,,9,4,0,9"),
    ("-/8", "−3 →0", "0", "C,,8,,0,5,0"),
  )
  tab = open_sheet(["5/-=5 -/-=5 {last} -/- -/-"])
  expect loads(tab).size == 3 and loads(tab)[2] == load
  expect lit_loads(tab) == (if load == "5" { [] } else { [load] })
  expect tab.texts(css(".trip-bars b"))[2..] == [corrected]
  expect tab.count(css(".as-counted.impossible")) == lit_loads(tab).size
  expect tab.count(css(".problems li")) == lit_loads(tab).size
  expect rows_of(counts_download(tab))[2..] == [row, "D,,,,,,", "E,,,,,,"]
}

test "text that isn't a count leaves the count as it was" {
  tab = open_sheet(["5/- -/5"])
  text = each("1000", "-1", "1.5", "x")
  tab.type("T1 on at A", "100")
  tab.type("T1 on at A", text)
  expect tab.value("T1 on at A") == text and loads(tab) == ["5", "0"]
  tab.click("T1 off at B")
  expect tab.value("T1 on at A") == "5" and tab.is_disabled("Undo")
  expect tab.has_text(css(".toasts"), "“{text}” isn't a whole number from 0 to 999")
}

test "a reload brings back the counts, and not their corrections" {
  tab = open_sheet(["5/- -/5"])
  tab.type("T1 on at A", "9")
  tab.reload()
  expect tab.value("T1 on at A") == "9" and tab.value("T1 off at B") == "5"
}

test "two tabs share the sheet, and neither can undo the other's work" {
  (first, second) = (open_sheet(["5/- -/5"]), open_tab("/"))
  first.type("T1 on at A", "9")
  second.type("T1 off at B", "8")
  first.press("escape")
  expect first.value("T1 off at B") == "8" and second.value("T1 on at A") == "9"
  expect first.is_disabled("Undo")
}

test "a block from a spreadsheet is pasted as one step" {
  tab = open_sheet(["1/- 1/1 -/1", "2/- 2/2 -/2"])
  tab.paste("T1 on at B", "4\t1\t4\t30\n\t4\t\t\n")
  expect loads(tab) == ["1", "2", "4", "30 →4", "0", "28 →0"]
  expect tab.value("T1 head count at B") == "4"
  tab.click("Undo")
  expect verdicts(tab) == ["Balances", "Balances"] and tab.is_disabled("Undo")
}

test "a block that doesn't all fit changes nothing, and the page says why" {
  tab = open_sheet(["5/- -/5"])
  (text, reason) = each(
    ("1\n2\n3", "It runs off the grid"),
    ("1\t2\t3\t4", "It runs off the grid"),
    ("1\ntwo", "“two” isn't a whole number"),
    ("1\t0\t1\n0\t1\t3", "It has a head count at the last stop"),
  )
  tab.paste("T1 on at A", text)
  expect tab.has_text(css(".toasts"), reason)
  expect tab.value("T1 on at A") == "5" and tab.is_disabled("Undo")
}

test "a head count can't be typed at the last stop" {
  tab = open_sheet(["5/- -/5"])
  expect tab.attribute("T1 head count at A", "readonly") is none
  expect tab.attribute("T1 head count at B", "readonly") is not none
}
