import json
import random
import test_tabs { BrowserTab, css, open_blank_tab }
import ./helpers { trip_of }
import ./page_helpers { route_lead }
import ./sheet { Sheet }

with test_tabs

// A label is slow to find on a long line.
const ends: List<Text> = [css(".ends input:first-of-type"), css(".ends input:last-of-type")]

// A line of stops S1, S2 and so on, on which one rider goes from each stop to the next.
fn open_line(stops: Size, width: Int, has_touch: Bool) -> BrowserTab {
  names = List.filled_by(stops, stop => "S{stop + 1}")
  tab = open_blank_tab()
  if has_touch { tab.add_touch_screen() }
  tab.resize(width, 800)
  sheet = Sheet("Line", names, [trip_of("1/0 {"1/1 ".repeat(stops - 2)}0/1")])
  tab.store(:local, "sheet", json.encode(sheet))
  tab.visit("/")
  tab.hover(css("#shortening .hint"))
  tab
}

// These two are in pixels from the window's left edge.
fn stop_x(tab: BrowserTab, stop: Int) -> F64 {
  tab.bounding_box(css("#shortening .line-map li:nth-child({stop + 1})")).x
}

fn end_x(tab: BrowserTab, end: Str) -> F64 {
  [low, high, value] = [tab.attribute(end, "min"), tab.attribute(end, "max"), tab.value(end)].map(
    text => text?.to_float() else panic("a slider has numbers")
  ) else {
    panic("there are 3")
  }

  (box, thumb) = (tab.bounding_box(end), 16.0)
  box.x + thumb / 2.0 + (box.width - thumb) * (value - low) / max(high - low, 1.0)
}

fn is_under(tab: BrowserTab, end: Str, stop: Int) -> Bool {
  (end_x(tab, end) - stop_x(tab, stop)).abs() < 1.5
}

// Takes an end by its middle, and lets go of it at `x`.
fn drag_end(tab: BrowserTab, end: Str, x: F64, has_touch: Bool) {
  panel = css("#shortening")
  (frame, slider) = (tab.bounding_box(panel), tab.bounding_box(end))
  (from, to, y) = (end_x(tab, end) - frame.x, x - frame.x, slider.y + slider.height / 2.0 - frame.y)
  if has_touch {
    tab.finger_down(panel, from, y)
    tab.finger_move(panel, to, y)
    tab.finger_up()
  } else {
    tab.point_at(panel, from, y)
    tab.pointer_down()
    tab.point_at(panel, to, y)
    tab.pointer_up()
  }
}

fn picked(tab: BrowserTab) -> List<Int> {
  ends.map(end => tab.value(end).to_int() else panic("a slider has a number"))
}

// The stops under which there's room to take hold of an end.
fn in_sight(tab: BrowserTab) -> List<Int> {
  column = tab.bounding_box(css(".shortening-lead"))
  var found = List<Int>()
  for stop, box in tab.bounding_boxes(css("#shortening .line-map li")) {
    if column.x + 7.0 <= box.x <= column.x + column.width - 7.0 { found.push(stop) }
  }

  found
}

test "on a phone, an end that's dragged under a stop of a long line picks that stop" {
  set_time_limit(120s)
  tab = open_line(25, 390, true)
  drag_end(tab, "First stop", stop_x(tab, 6), true)
  expect route_lead(tab) == "Running only S7 → S24 strands 7 of 24 riders (29%)."
  tab.scroll_by(css("#shortening .line-map li:nth-child(7)"), 2000.0, 0.0)
  expect 0.0 < stop_x(tab, 23) < 390.0 and is_under(tab, "Last stop", 23)
}

test "on the longest line, the right end starts under the last stop but one" {
  set_time_limit(120s)
  expect is_under(open_line(60, 1400, false), "Last stop", 58)
}

test "each end is under its stop, and picks the one that it's put under, on any line and screen" {
  set_time_limit(300s)
  (stops, width, has_touch) = each(
    (2, 320, true),
    (10, 1400, false),
    (14, 320, true),
    (25, 390, true),
    (40, 800, false),
    (60, 1400, false),
  )
  tab = open_line(stops, width, has_touch)
  var rng = random.new(u64(stops))
  for _ in 0..12 {
    side = rng.below(2)
    tab.focus(ends[side])
    tab.press(["left", "right", "home", "end"][rng.below(4)])
    var wanted = picked(tab)
    expect in_sight(tab).has(wanted[side])

    // A finger or a mouse may be a little to either side of the stop.
    (low, high) = if side == 0 { (0, wanted[1]) } else { (wanted[0], stops - 1) }
    reach = in_sight(tab).filter(stop => low <= stop <= high)
    wanted[side] = reach[rng.below(reach.size)]
    drag_end(tab, ends[side], stop_x(tab, wanted[side]) + F64(rng.below(15) - 7), has_touch)
    expect picked(tab) == wanted
    expect route_lead(tab).starts_with("Running only S{wanted[0] + 1} → S{wanted[1] + 1} strands")

    // Ends that are at one stop are side by side, so that either can be taken.
    if wanted[0] == wanted[1] {
      middle = (end_x(tab, ends[0]) + end_x(tab, ends[1])) / 2.0
      expect (middle - stop_x(tab, wanted[0])).abs() < 1.5
    } else {
      expect is_under(tab, ends[0], wanted[0]) and is_under(tab, ends[1], wanted[1])
    }
  }

  expect not tab.overflows_horizontally(css("main"))
}

test "the keys take each end to every stop of a long line, and keep it in sight" {
  set_time_limit(120s)
  tab = open_line(25, 390, false)
  (end, key, start, step) = each(("First stop", "right", 0, 1), ("Last stop", "left", 24, -1))
  tab.press_in("Last stop", "end")
  tab.focus(end)
  for moves in 0..25 {
    stop = start + moves * step
    expect tab.value(end) == "{stop}" and in_sight(tab).has(stop)
    tab.press(key)
  }
}

test "an end that's dragged past the edge is brought into sight, so it can go on along the line" {
  set_time_limit(120s)
  has_touch = each(true, false)
  tab = open_line(25, 390, has_touch)
  tab.press_in("Last stop", "end")
  tab.press_in("First stop", "home")
  for _ in 0..12 {
    if picked(tab)[0] < 23 { drag_end(tab, "First stop", 385.0, has_touch) }
  }

  expect picked(tab)[0] >= 23 and in_sight(tab).has(23)
}

test "either end can be taken straight after the other, even from the next stop" {
  set_time_limit(120s)
  has_touch = each(true, false)
  tab = open_line(10, 390, has_touch)
  for (side, stop) in [(0, 7), (1, 9), (0, 2), (1, 3), (0, 0), (1, 8), (0, 5), (1, 6), (0, 4)] {
    var wanted = picked(tab)
    wanted[side] = stop
    drag_end(tab, ends[side], stop_x(tab, stop), has_touch)
    expect picked(tab) == wanted
  }
}
