fn between(least: Size, most: Size, near: F64) -> Figure { Figure { least, most, near } }

// One rider boards at each of the first two stops, and one gets off at each of the last two. The
// figures are those of the journeys from the first two stops to the last two.
fn rounded(from_first: [Figure; 2], from_second: [Figure; 2]) -> List<List<Size>> {
  nobody = List.filled(2, between(0, 0, 0.0))
  (on, off) = (Call { boardings: 1, exits: 0 }, Call { boardings: 0, exits: 1 })
  figures = [nobody + from_first, nobody + from_second, nobody + nobody, nobody + nobody]
  round(figures, [on, on, off, off])[2..]
}

test "a lone exit comes from the likelier stop, whichever that is" {
  (likely, unlikely) = (between(0, 1, 0.9), between(0, 1, 0.1))
  expect rounded([likely, unlikely], [unlikely, likely]) == [[1, 0], [0, 1, 0]]
  expect rounded([unlikely, likely], [likely, unlikely]) == [[0, 1], [1, 0, 0]]
}

test "an earlier choice is taken back if it leaves a later stop short" {
  (likely, unlikely, ruled_out) = (between(0, 1, 0.9), between(0, 1, 0.1), between(0, 0, 0.0))
  expect rounded([likely, unlikely], [unlikely, ruled_out]) == [[0, 1], [1, 0, 0]]
}

test "a choice can be taken back all the way along the longest line" {
  // A rider boards at each of 30 stops, and may get off 30 stops on, or more likely 29. Only the
  // last exit shows that none of them can take the shorter ride.
  half = 30
  figures = List.filled_by(2 * half, from => List.filled_by(2 * half, to => {
    if from >= half or to < half { return between(0, 0, 0.0) }
    match Int(to) - from - half {
      0 => between(0, 1, 0.1)
      -1 => between(0, 1, 0.9)
      else => between(0, 0, 0.0)
    }
  }))

  calls = List.filled(half, Call { boardings: 1, exits: 0 })
    + List.filled(half, Call { boardings: 0, exits: 1 })
  arrivals = round(figures, calls)
  for from in 0..half { expect arrivals[from + half][from] == 1 }
}
