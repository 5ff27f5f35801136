// Where riders traveled from and to, as arcs and as a table of every pair of stops.
import ./arcs { Arcs }
import ./estimates
import ./line_figure { LineFigure }
import ./wording
import ./workbook

pub view JourneysPanel() {
  var origin: Size? = none

  live stops = workbook.sheet.stops.size
  live shown: Size? = if @origin is some(stop) and stop < @stops - 1 { stop } else { none }

  <section id="journeys" class="panel">
    <header>
      <h3>"Journeys"</h3>
      <p class="muted">
        "Counts don't say who got off, so everyone aboard is taken to be equally likely to."
      </p>
    </header>
    <div class="halves">
      <div class="stack" class.picking={@shown is not none}>
        <p class="lead journey-lead"><Busiest origin={@shown}/></p>
        <LineFigure role="img" aria-label="The journeys as arcs, which the table also gives">
          <Arcs rides={estimates.rides} stops={@stops} is_marked={ride => ride.from == @shown}/>
        </LineFigure>
        <p class="hint">"Pick a stop in the table to follow the riders who board there."</p>
      </div>
      <Matrix origin={@shown} on.pick={@origin = if @shown == value { none } else { value }}/>
    </div>
  </section>
}

view Busiest(origin: Size?) {
  rides = estimates.rides.filter(ride => origin is none or ride.from == origin)
  place = origin.map(stop => " from {workbook.sheet.stop_name(stop)}") else ""

  if rides.min_by(ride => -Int(ride.riders)) is some(top) {
    "The most common journey{place} is "
    <b>{wording.between(workbook.sheet, top.from, top.to)}</b>
    ", with {wording.number(top.riders)} of {wording.riders(rides.sum(ride => Int(ride.riders)))}."
  } else {
    "Nobody rides{place}."
  }
}

view Matrix(origin: Size?, on.pick: Size) {
  stops = workbook.sheet.stops.size
  most = estimates.rides.map(ride => ride.riders).max() else return

  <div class="matrix-box">
    <table class="matrix" aria-label="Estimated riders from each stop to each later one">
      <thead>
        <tr>
          <td class="corner">"From ↓ to →"</td>
          for to in 1..stops {
            <th scope="col"><span>{workbook.sheet.stop_name(to)}</span></th>
          }
          <th scope="col"><span>"All on"</span></th>
        </tr>
      </thead>
      <tbody>
        for from in 0..stops - 1 {
          <tr class.picked={origin == from}>
            <th scope="row">
              <button
                class="plain"
                aria-label="Follow riders from {workbook.sheet.stop_name(from)}"
                aria-pressed={origin == from}
                on.click={on.pick(from)}
              >
                {workbook.sheet.stop_name(from)}
              </button>
            </th>
            if from > 0 { <td colspan={from}></td> }
            for to in from + 1..stops {
              riders = estimates.pooled.riders(from, to)
              <td class="heat" class.nobody={riders == 0} style.--heat="{riders * 100 / most}%">
                {wording.number(riders)}
              </td>
            }
            <td class="sum">{wording.number(estimates.pooled.calls[from].boardings)}</td>
          </tr>
        }
      </tbody>
      <tfoot>
        <tr>
          <th scope="row">"All off"</th>
          for to in 1..stops {
            <td class="sum">{wording.number(estimates.pooled.calls[to].exits)}</td>
          }
          <td class="sum">{wording.number(estimates.pooled.total())}</td>
        </tr>
      </tfoot>
    </table>
  </div>
}
