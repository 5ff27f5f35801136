// Where riders traveled from and to, as arcs and as a table of every pair of places.
import ./arcs { Arcs }
import ./estimates
import ./join_picker { JoinPicker }
import ./line_figure { LineFigure }
import ./places
import ./wording
import ./workbook

pub view JourneysPanel() {
  // This is a stop, since a place's position moves as others are joined.
  var origin: Size? = none

  live shown: Size? = if @origin is some(stop) and stop < workbook.sheet.stops.size - 1 {
    places.journeys.places.find_where(place => place.has(stop))
  } else {
    none
  }

  fn follow(place: Size) {
    @origin = if @shown == place { none } else { places.journeys.places[place].first }
  }

  <section id="journeys" class="panel">
    <header>
      <h3>"Journeys"</h3>
      <p class="muted">
        "Counts don't say who got off, so everyone aboard is taken to be equally likely to."
      </p>
    </header>
    <JoinPicker/>
    <div class="halves" class.has-joins={places.joins.to_next.has(true)}>
      <div class="stack" class.picking={@shown is not none}>
        <p class="lead journey-lead"><Busiest origin={@shown}/></p>
        <LineFigure
          names={places.names}
          role="img"
          aria-label="The journeys as arcs, which the table also gives"
        >
          <Arcs
            rides={places.rides}
            stops={places.names.size}
            is_marked={ride => ride.from == @shown}
          />
        </LineFigure>
        <p class="hint">
          "Pick a place in the table to follow the riders who board there."
          if places.rides.any(ride => ride.from == ride.to) {
            " A ring shows those who get on and off within one place."
          }
        </p>
      </div>
      <Matrix origin={@shown} on.pick={follow(value)}/>
    </div>
  </section>
}

view Busiest(origin: Size?) {
  rides = places.rides.filter(ride => origin is none or ride.from == origin)
  place = origin.map(from => " from {places.names[from]}") else ""

  if rides.min_by(ride => -Int(ride.riders)) is some(top) {
    "The most common journey{place} is "
    if top.from == top.to {
      <b>"within {places.names[top.from]}"</b>
    } else {
      <b>"{places.names[top.from]} → {places.names[top.to]}"</b>
    }
    ", with {wording.number(top.riders)} of {wording.riders(rides.sum(ride => Int(ride.riders)))}."
  } else {
    "Nobody rides{place}."
  }
}

// The first place that a row has a cell for. Riders can stay within a place that has several stops.
fn first_reached(from: Size) -> Size {
  if places.journeys.places[from].is_joined() { from } else { from + 1 }
}

view Matrix(origin: Size?, on.pick: Size) {
  most = places.rides.map(ride => ride.riders).max() else return
  count = places.names.size
  rows = if first_reached(count - 1) < count { count } else { count - 1 }

  <div class="matrix-box">
    <table
      class="matrix"
      aria-label="Estimated riders from each place to each later one, or within it"
    >
      <thead>
        <tr>
          <td class="corner">"From ↓ to →"</td>
          for to in first_reached(0)..count {
            <th scope="col"><span>{places.names[to]}</span></th>
          }
          <th scope="col"><span>"All on"</span></th>
        </tr>
      </thead>
      <tbody>
        for from in 0..rows {
          blanks = first_reached(from) - first_reached(0)
          <tr class.picked={origin == from}>
            <th scope="row">
              <button
                class="plain"
                aria-label="Follow riders from {places.names[from]}"
                aria-pressed={origin == from}
                on.click={on.pick(from)}
              >
                {places.names[from]}
              </button>
            </th>
            if blanks > 0 { <td colspan={blanks}></td> }
            for to in first_reached(from)..count {
              riders = places.journeys.arrivals[to][from]
              <td class="heat" class.nobody={riders == 0} style.--heat="{riders * 100 / most}%">
                {wording.number(riders)}
              </td>
            }
            <td class="sum">{wording.number(places.journeys.calls[from].boardings)}</td>
          </tr>
        }
      </tbody>
      <tfoot>
        <tr>
          <th scope="row">"All off"</th>
          for to in first_reached(0)..count {
            <td class="sum">{wording.number(places.journeys.calls[to].exits)}</td>
          }
          <td class="sum">{wording.number(estimates.pooled.total())}</td>
        </tr>
      </tfoot>
    </table>
  </div>
}
