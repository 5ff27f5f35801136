// The three numbers that can be written down at a stop, and what the grid and the files call them.
import ./trip { Count, Entry }

pub table Measure | label: Str {
  boardings       | "on"
  exits           | "off"
  head_count      | "head count"
}

pub fn Measure.in_entry(self, entry: Entry) -> Count? {
  claim result == [entry.boardings, entry.exits, entry.head_count][Int(self)]

  match self {
    :boardings => entry.boardings
    :exits => entry.exits
    :head_count => entry.head_count
  }
}

pub fn Measure.write(self, edit entry: Entry, count: Count?) {
  match self {
    :boardings => entry.boardings = count
    :exits => entry.exits = count
    :head_count => entry.head_count = count
  }
}
