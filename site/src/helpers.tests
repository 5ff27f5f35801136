import ./trip { Call, Count, Entry, Trip }

// Reads a trip such as "5/0 3/2=6 -/6", which has boardings/exits for each stop, and then any head
// count. A dash is a blank.
pub fn trip_of(text: Str) -> Trip {
  Trip { name: "Test", entries: text.words().list().map(entry_of) }
}

fn entry_of(word: Str) -> Entry {
  (call, head_count) = word.cut('=')
  (boardings, exits) = call.cut('/')
  Entry {
    boardings: count_of(boardings),
    exits: count_of(exits else "-"),
    head_count: count_of(head_count else "-"),
  }
}

fn count_of(text: Str) -> Count? { Count.of(try text.to_int()) }

pub fn written(calls: [Call]) -> Text {
  calls.map(call => "{call.boardings}/{call.exits}").join(" ")
}
