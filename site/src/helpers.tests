import ./sheet { Sheet }
import ./trip { Call, Count, Entry, Trip }

// Reads a trip such as "5/0 3/2=6 -/6", which has boardings/exits for each stop, and then any head
// count. A dash is a blank. A stop that isn't served is "x", or "x6/-" if it has counts.
pub fn trip_of(text: Str) -> Trip {
  Trip { name: "Test", entries: text.words().list().map(entry_of) }
}

fn entry_of(word: Str) -> Entry {
  (call, head_count) = (word.strip_prefix("x") else word).cut('=')
  (boardings, exits) = call.cut('/')
  Entry {
    boardings: count_of(boardings),
    exits: count_of(exits else "-"),
    head_count: count_of(head_count else "-"),
    is_served: not word.starts_with("x"),
  }
}

fn count_of(text: Str) -> Count? { Count.of(try text.to_int()) }

pub fn written(calls: [Call]) -> Text {
  calls.map(call => "{call.boardings}/{call.exits}").join(" ")
}

pub type Few = Int where 0 <= it <= 12

// One stop of a generated trip. Head counts are rarer than the other two.
pub data Drawn { boardings: Few?, exits: Few?, head_count: Few?, is_head_counted: Bool }

pub fn trip_from(stops: [Drawn], last_boardings: Few?, last_exits: Few?) -> Trip {
  var entries = stops.map(stop => Entry {
    boardings: stop.boardings.map(count => Count(count)),
    exits: stop.exits.map(count => Count(count)),
    head_count: if stop.is_head_counted {
      stop.head_count.map(count => Count(count))
    } else {
      none
    },
  })

  if entries.is_empty() { entries.push(Entry {}) }
  entries.push(Entry {
    boardings: last_boardings.map(count => Count(count)),
    exits: last_exits.map(count => Count(count)),
  })

  Trip { name: "Generated", entries }
}

// The trip with stops that it doesn't serve put in, each at any position and with any counts.
pub data Passed { position: u8, boardings: Few?, exits: Few? }

pub type SomePassed = List<Passed> where it.size <= 4

pub fn with_passed(trip: Trip, passed: [Passed]) -> Trip {
  var entries = trip.entries
  for stop in passed {
    entries.insert(stop.position % (entries.size + 1), Entry {
      boardings: stop.boardings.map(count => Count(count)),
      exits: stop.exits.map(count => Count(count)),
      is_served: false,
    })
  }

  Trip { ..trip, entries }
}

// A sheet whose stops are named by letters, and whose trips are written as for `trip_of`.
pub fn sheet_of(trips: [Str]) -> Sheet {
  named = List.filled_by(trips.size, at => Trip { ..trip_of(trips[at]), name: "T{at + 1}" })
  stops = List.filled_by(named[0].entries.size, stop => "{Char(u8('A') + u8(stop))}")
  Sheet("Test Line", stops, named) catch _ { panic("the test's trips don't make a sheet") }
}
