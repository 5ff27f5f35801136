// Which neighboring stops are joined, and the places along the line that they then make.

// The stops of one place, with both ends included.
pub data Place { first: Size, last: Size } where first <= last

pub fn Place.has(self, stop: Size) -> Bool { @first <= stop <= @last }

pub fn Place.is_joined(self) -> Bool { @first < @last }

// Whether the places run along the whole line, so that each stop is in just one.
pub spec fn cover(places: [Place], stops: Int) -> Bool {
  places.size > 0
    and places[0].first == 0
    and places[places.size - 1].last == stops - 1
    and (every place in places { place.last < stops })
    and (every at in 1..places.size { places[at].first == places[at - 1].last + 1 })
}

// `to_next` has whether each stop but the last is joined to the one after it.
pub type Joins { pub readonly to_next: List<Bool> }
  // That leaves at least two places.
  claim @to_next.has(false)

pub fn Joins.new(stops: Size) -> Joins {
  require stops >= 2
  claim result.to_next.size == stops - 1 and not result.to_next.has(true)

  Joins { to_next: List.filled(stops - 1, false) }
}

pub fn Joins.stops(self) -> Size { @to_next.size + 1 }

// Joins a stop to the next one. Returns false if that would make the whole line one place.
pub fn Joins.join(edit self, stop: Size) -> Bool {
  require stop < @to_next.size
  claim result == (any other, is_joined in old @to_next { other != stop and not is_joined })
  claim if result { @to_next == (old @to_next).with_item_at(stop, true) }
  claim if not result { identical(self, old self) }

  var to_next = copy @to_next
  to_next[stop] = true
  if not to_next.has(false) { return false }
  @to_next = to_next
  true
}

pub fn Joins.separate(edit self, stop: Size) {
  require stop < @to_next.size
  claim @to_next == (old @to_next).with_item_at(stop, false)

  @to_next[stop] = false
}

pub fn Joins.places(self) -> List<Place> {
  claim result.size >= 2 and cover(result, @to_next.size + 1)
  claim every later, place in result {
    every earlier in 0..later { result[earlier].last < place.first }
  }

  // Two neighbors are in the same place if, and only if, they're joined.
  claim every place in result {
    (every stop in place.first..place.last { @to_next[stop] })
      and (place.last == @to_next.size or not @to_next[place.last])
  }

  claim if not @to_next.has(true) {
    result.size == @to_next.size + 1
      and (every stop, place in result { place.first == stop and place.last == stop })
  }

  var places = List<Place>(), first: Size = 0
  for stop, is_joined in @to_next {
    if not is_joined {
      places.push(Place { first, last: stop })
      first = stop + 1
    }
  }

  places.push(Place { first, last: @to_next.size })
  places
}
