// Lets the planner try a shorter route, and shows who it would strand.
import ./cuts_table { CutsTable }
import ./estimates
import ./route_picker { RoutePicker }
import ./shorter_route
import ./wording
import ./workbook

pub view ShorteningPanel() {
  <section id="shortening" class="panel">
    <header>
      <h3>"A shorter route"</h3>
      <p class="muted">"A rider is stranded if either of their stops closes."</p>
    </header>
    <div class="halves">
      <div class="stack">
        <Outcome/>
        <RoutePicker/>
        <p class="hint">
          "Drag either end to shorten the route. If the map doesn't fit, scroll it sideways."
        </p>
      </div>
      <div class="stack">
        <Breakdown/>
        <CutsTable/>
      </div>
    </div>
  </section>
}

view Outcome() {
  (route, stranded) = (shorter_route.route, shorter_route.effect.stranded())

  <p class="lead shortening-lead" role="status">
    "Running only "
    <b>{wording.between(workbook.sheet, route.first, route.last)}</b>
    " strands "
    <b>{wording.number(stranded)}</b>
    " of {wording.riders(estimates.pooled.total())} ({wording.percent(stranded, estimates.pooled.total())})."
  </p>
}

view Breakdown() {
  effect = shorter_route.effect

  <dl class="breakdown">
    <div><dt>"Still served"</dt><dd>{wording.number(effect.served)}</dd></div>
    <div class="lost"><dt>"Can't get on"</dt><dd>{wording.number(effect.lose_start)}</dd></div>
    <div class="lost"><dt>"Can't get off"</dt><dd>{wording.number(effect.lose_end)}</dd></div>
    <div class="lost"><dt>"Can't do either"</dt><dd>{wording.number(effect.lose_both)}</dd></div>
  </dl>
}
