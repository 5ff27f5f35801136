import json
import test_tabs { BrowserTab, css, open_blank_tab }
import ./helpers { trip_of }
import ./page_helpers { open_sheet }
import ./sheet { Sheet }

with test_tabs

// The journeys are AB 4, AC 2, AD 4, BC 1, BD 2 and CD 5.
const trips: List<Str> = ["10/- 3/4 5/3 -/11"]

fn lead(tab: BrowserTab) -> Text { tab.texts(css(".shortening-lead")).join("") }

test "the first route drops the last stop" {
  tab = open_sheet(trips)
  expect lead(tab) == "Running only A → C strands 11 of 18 riders (61%)."
  expect tab.texts(css("#shortening .closed")) == ["D"]
  expect tab.count(css("#shortening path.marked")) == 3
}

test "cutting both ends counts each stranded rider once" {
  tab = open_sheet(trips)
  tab.type("First stop", "1")
  expect lead(tab) == "Running only B → C strands 17 of 18 riders (94%)."
  expect tab.texts(css(".breakdown dd")) == ["1", "6", "7", "4"]
  expect tab.texts(css("#shortening .closed")) == ["A", "D"]
  expect tab.texts(css("#shortening .line-map li:not(.cut)")) == ["B"]
  expect tab.attribute(css("#shortening path:not(.marked)"), "d") == "M 1 3 A 0.5 1 0 0 1 2 3"
}

test "the whole route strands nobody" {
  tab = open_sheet(trips)
  tab.type("Last stop", "3")
  expect lead(tab) == "Running only A → D strands 0 of 18 riders (0%)."
}

test "the table has the cost of cutting back to each stop, from either end" {
  tab = open_sheet(trips)
  expect tab.texts(css(".cuts td")).join(" ").trim() == "A 0 18 B 10 14 C 13 11 D 18 0"
}

// A line of stops S1, S2 and so on, on which one rider goes from each stop to the next.
fn open_line(stops: Size, width: Int, has_touch: Bool) -> BrowserTab {
  names = List.filled_by(stops, stop => "S{stop + 1}")
  tab = open_blank_tab()
  if has_touch { tab.add_touch_screen() }
  tab.resize(width, 800)
  sheet = Sheet("Line", names, [trip_of("1/0 {"1/1 ".repeat(stops - 2)}0/1")])
  tab.store(:local, "sheet", json.encode(sheet))
  tab.visit("/")
  tab.hover(css("#shortening .hint"))
  tab
}

// These two are in pixels from the window's left edge.
fn stop_x(tab: BrowserTab, stop: Int) -> F64 {
  tab.bounding_box(css("#shortening .line-map li:nth-child({stop + 1})")).x
}

fn end_x(tab: BrowserTab, end: Str) -> F64 {
  [low, high, value] = [tab.attribute(end, "min"), tab.attribute(end, "max"), tab.value(end)].map(
    text => text?.to_float() else panic("a slider has numbers")
  ) else {
    panic("there are 3")
  }

  (box, thumb) = (tab.bounding_box(end), 16.0)
  box.x + thumb / 2.0 + (box.width - thumb) * (value - low) / max(high - low, 1.0)
}

fn is_under(tab: BrowserTab, end: Str, stop: Int) -> Bool {
  (end_x(tab, end) - stop_x(tab, stop)).abs() < 1.5
}

// Takes an end by its middle, and lets go of it at `x`.
fn drag_end(tab: BrowserTab, end: Str, x: F64, has_touch: Bool) {
  panel = css("#shortening")
  (frame, slider) = (tab.bounding_box(panel), tab.bounding_box(end))
  (from, to, y) = (end_x(tab, end) - frame.x, x - frame.x, slider.y + slider.height / 2.0 - frame.y)
  if has_touch {
    tab.finger_down(panel, from, y)
    tab.finger_move(panel, to, y)
    tab.finger_up()
  } else {
    tab.point_at(panel, from, y)
    tab.pointer_down()
    tab.point_at(panel, to, y)
    tab.pointer_up()
  }
}

test "on a phone, an end that's dragged under a stop of a long line picks that stop" {
  set_time_limit(120s)
  tab = open_line(25, 390, true)
  drag_end(tab, "First stop", stop_x(tab, 6), true)
  expect lead(tab) == "Running only S7 → S24 strands 7 of 24 riders (29%)."
  tab.scroll_by(css("#shortening .line-map li:nth-child(7)"), 2000.0, 0.0)
  expect 0.0 < stop_x(tab, 23) < 390.0 and is_under(tab, "Last stop", 23)
}

test "on the longest line, the right end starts under the last stop but one" {
  set_time_limit(120s)
  expect is_under(open_line(60, 1400, false), "Last stop", 58)
}
