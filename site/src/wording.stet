// How the page puts its findings into words.
import ./crowding { Traffic }
import ./joins { Place }
import ./problems { Problem }
import ./repair { Repair }
import ./sheet { Sheet }
import ./trip { Flaw }

// A number with a true minus sign.
pub fn number(n: Int) -> Text {
  if n < 0 { "−{(-n).with_commas()}" } else { n.with_commas() }
}

pub fn signed(n: Int) -> Text {
  if n > 0 { "+{number(n)}" } else { number(n) }
}

pub fn riders(count: Int) -> Text { count.with_noun("rider") }

pub fn explain(problem: Problem) -> Text {
  match problem {
    :below_zero(load) => "The tram arrives with {number(load)} aboard."
    :too_many_exits(exits, aboard) => "{riders(exits)} got off, with {aboard} aboard."
    :misses_head_count(load, heads) =>
      "The counts leave {number(load)} aboard, but the head count is {heads}."
    :left_aboard(load) => "The trip ends with {riders(load)} still aboard."
    :not_served(measure, count) =>
      "{riders(count)} got {measure.label}, but the trip doesn't serve this stop."
  }
}

pub fn refused_stops(sheet: Sheet, trip: Size, flaw: Flaw) -> Text {
  reason = match flaw {
    :too_few_stops => "It needs two stops, so it has to start before it ends."
    :head_count_at_end(stop) => "It has a head count at {sheet.stop_name(stop)}, which would be its last stop. Clear that first."
    :head_count_unserved(stop) =>
      "It has a head count at {sheet.stop_name(stop)}, which it wouldn't serve. Clear that first."
  }

  "The stops of {sheet.trip_name(trip)} weren't changed. {reason}"
}

// A trip's state, in a word or two.
pub fn verdict(repair: Repair) -> Text {
  if repair.trip.stops_counted() == 0 { return "No counts yet" }
  if not repair.trip.is_complete() { return "Unfinished" }
  if repair.size() == 0 { "Balances" } else { "Out by {number(repair.size())}" }
}

pub fn doubtful_trips(count: Int) -> Text {
  "{count.with_noun("trip")} in the estimates {if count == 1 { "is" } else { "are" }} doubtful"
}

pub fn between(sheet: Sheet, from: Size, to: Size) -> Text {
  "{sheet.stop_name(from)} → {sheet.stop_name(to)}"
}

pub fn place(sheet: Sheet, stops: Place) -> Text {
  first = sheet.stop_name(stops.first)
  if stops.is_joined() { "{first}–{sheet.stop_name(stops.last)}" } else { first }
}

pub fn stretch(sheet: Sheet, from: Size) -> Text { between(sheet, from, from + 1) }

pub fn riders_on_trams(traffic: Traffic) -> Text {
  "{riders(traffic.riders)} on {traffic.trams.with_noun("tram")}"
}

pub fn per_tram(traffic: Traffic) -> Text {
  tenths = traffic.tenths_a_tram()
  "{number(tenths / 10)}.{tenths % 10} a tram"
}

// A share to the nearest percent, except that only the whole is 100%, and only nothing is 0%.
pub fn percent(part: Int, whole: Int) -> Text {
  if part == 0 { return "0%" }
  match (part * 200 + whole) / (2 * whole) {
    0 => "under 1%"
    100 if part < whole => "over 99%"
    100 if part > whole => "over 100%"
    rounded => "{rounded}%"
  }
}

expect [percent(0, 0), percent(2, 3), percent(5, 5)] == ["0%", "67%", "100%"]

expect [percent(1, 300), percent(299, 300), percent(301, 300)]
  == ["under 1%", "over 99%", "over 100%"]
