// The kinds of heading in a file of counts. The file is laid out like the grid, with a row for each
// stop, and its first column has the stops' names, whatever it's headed.
import ../measure { Measure }

pub type Heading =
  | blank
  // One of a trip's columns, such as "07:05 on".
  | of_trip(name: Text, content: Content)
  // Anything that ends with "(corrected)", and the name in it if the rest is a trip's heading.
  // These columns aren't read, so corrections never come back as counts.
  | corrected(name: Text?)
  // "Room on a tram", which has one value for the whole sheet.
  | room
  | unknown

// What one of a trip's columns holds.
pub type Content =
  | count(Measure)
  // Loads are worked out and never read, so a file can only have them as corrections or totals.
  | load
  // A "yes" at each stop that the trip doesn't serve.
  | not_served
  // One "yes" or "no", for the whole trip.
  | left_out

const contents: List<Content> =
  Measure.all.map(measure => Content.count(measure)) + [:load, :not_served, :left_out]

pub const corrected_mark = "(corrected)"
pub const room_heading = "Room on a tram"

pub spec fn is_for_no_trip(heading: Text) -> Bool {
  heading.ends_with(corrected_mark) or heading.equals_no_case_ascii(room_heading)
}

pub fn Content.label(self) -> Str {
  match self {
    :count(measure) => measure.label
    :load => "load"
    :not_served => "not served"
    :left_out => "left out"
  }
}

pub fn trip_heading(name: Str, content: Content) -> Text { "{name} {content.label()}" }

pub fn corrected_heading(name: Str, content: Content) -> Text {
  "{trip_heading(name, content)} {corrected_mark}"
}

// Capitals make no difference to a heading's kind, except in "(corrected)".
pub fn read_heading(text: Str) -> Heading {
  if text.is_empty() { return :blank }
  if text.strip_suffix(corrected_mark) is some(rest) {
    return :corrected(name_and_content(rest.trim()).map(((name, _)) => name))
  }

  if text.equals_no_case_ascii(room_heading) { return :room }
  (name, content) = name_and_content(text) else return :unknown
  :of_trip(name, content)
}

fn name_and_content(text: Str) -> (Text, Content)? {
  lowered = text.lower_ascii()
  content = try contents.first_where(content => lowered.ends_with(" {content.label()}"))
  (text.first_bytes(text.size - content.label().size).trim(), content)
}
