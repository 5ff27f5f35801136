// The sheet that a first visit shows. The line is made up, and so are its counters' slips.
import ./files/opening
import ./sheet { Sheet }

const counts: Str = embed "example.csv"

pub fn example() -> Sheet {
  reading = opening.read_counts("Harbor Line, morning inbound", counts) catch problem {
    panic("{problem.reason}")
  }

  var sheet = reading.sheet
  sheet.capacity = 120
  sheet
}
