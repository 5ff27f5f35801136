// Sums over a group of stops, for the proof that the journeys can be rounded. A group has a Bool
// for each stop, which says whether it's a member.
spec fn is_in(group: [Bool], stop: Int) -> Bool { 0 <= stop < group.size and group[stop] }

pub spec fn inside(group: [Bool], amount: fn(Int) -> Int) -> Int {
  range_list(0, group.size).sum(stop => if is_in(group, stop) { amount(stop) } else { 0 })
}

pub spec fn outside(group: [Bool], amount: fn(Int) -> Int) -> Int {
  range_list(0, group.size).sum(stop => if is_in(group, stop) { 0 } else { amount(stop) })
}

// What's so at each stop, to within some slack, is so of the totals.
pub proof fn add_up(
  stops: Int,
  a: fn(Int) -> Int,
  a_scale: Int,
  b: fn(Int) -> Int,
  b_scale: Int,
  slack: Int,
) {
  require stops >= 0 and (every stop in 0..stops { a(stop) * a_scale <= b(stop) * b_scale + slack })
  claim range_list(0, stops).sum(a) * a_scale
    <= range_list(0, stops).sum(b) * b_scale + slack * stops

  if stops > 0 { add_up(stops - 1, a, a_scale, b, b_scale, slack) }
}

pub proof fn add_up_inside(
  group: [Bool],
  a: fn(Int) -> Int,
  a_scale: Int,
  b: fn(Int) -> Int,
  b_scale: Int,
  slack: Int,
) {
  require slack >= 0
  require every stop in 0..group.size {
    if group[stop] { a(stop) * a_scale <= b(stop) * b_scale + slack }
  }

  claim inside(group, a) * a_scale <= inside(group, b) * b_scale + slack * group.size

  add_up(
    group.size,
    stop => if is_in(group, stop) { a(stop) } else { 0 },
    a_scale,
    stop => if is_in(group, stop) { b(stop) } else { 0 },
    b_scale,
    slack,
  )
}

pub proof fn add_up_outside(group: [Bool], a: fn(Int) -> Int, b: fn(Int) -> Int, b_scale: Int) {
  require every stop in 0..group.size { group[stop] or a(stop) <= b(stop) * b_scale }
  claim range_list(0, group.size).sum(a) <= inside(group, a) + outside(group, b) * b_scale

  prove every done in 0..=group.size {
    range_list(0, done).sum(a)
      <= range_list(0, done).sum(stop => if is_in(group, stop) { a(stop) } else { 0 })
        + range_list(0, done).sum(stop => if is_in(group, stop) { 0 } else { b(stop) }) * b_scale
  }
}

pub proof fn add_up_short(stops: Int, short: Int, a: fn(Int) -> Int, b: fn(Int) -> Int) {
  require 0 <= short < stops
    and a(short) < b(short)
    and (every stop in 0..stops { a(stop) <= b(stop) })
  claim range_list(0, stops).sum(a) < range_list(0, stops).sum(b)

  if short < stops - 1 { add_up_short(stops - 1, short, a, b) }
}

pub proof fn split_up(group: [Bool], a: fn(Int) -> Int, b: fn(Int) -> Int) {
  require every stop in 0..group.size { group[stop] or a(stop) == b(stop) }
  claim range_list(0, group.size).sum(a) == inside(group, a) + outside(group, b)
}

// The journeys from a group can be added up by where they end, or by where they start.
pub proof fn by_ends_or_starts(group: [Bool], between: fn(Int, Int) -> Int) {
  stops = range_list(0, group.size)
  claim stops.sum(to => inside(group, from => between(from, to)))
    == inside(group, from => stops.sum(to => between(from, to)))

  sum_by_rows_or_columns(
    stops,
    stops,
    (from, to) => if is_in(group, from) { between(from, to) } else { 0 },
    from => if is_in(group, from) { stops.sum(to => between(from, to)) } else { 0 },
    to => inside(group, from => between(from, to)),
  )
}
