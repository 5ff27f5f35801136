test "each kind of heading is told apart, in capitals or not" {
  expect read_heading("") == :blank
  expect read_heading("Early  Head Count") == :of_trip("Early", :count(:head_count))
  expect read_heading("Sign on NOT SERVED") == :of_trip("Sign on", :not_served)
  expect read_heading("room on a TRAM") == :room
  for text in ["Riders", "on", "Earlyon", "Early on (Corrected)"] {
    expect read_heading(text) == :unknown
  }
}

test "a heading is corrected whatever comes before the mark" {
  expect read_heading("Early load(corrected)") == :corrected("Early")
  expect read_heading("Riders (corrected)") == :corrected(none)
}

test "a trip's heading reads as it was written" {
  for content in contents {
    expect read_heading(trip_heading("07:05", content)) == :of_trip("07:05", content)
    expect read_heading(corrected_heading("07:05", content)) == :corrected("07:05")
  }
}
