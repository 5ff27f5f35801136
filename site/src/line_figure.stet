// A drawing that stands on a map of the line. Its width is shared equally among the stops, and each
// stop is at the left edge of its share, so the share is also the stretch that leaves it.
import ./shortening { Route }

// The stops outside `route` are drawn as closed. Each share has room for a number as long as
// `largest`, even if the drawing then has to be scrolled. `names` has each stop's name.
pub view LineFigure(
  children: view(),
  names: [Text],
  route: Route? = none,
  largest: Int = 0,
  ...figure,
) {
  stops = names.size
  share = max(1.6, 0.5 + 0.5 * F64(largest.with_commas().size))
  <figure class="line-figure" ...>
    <div style.min-width="{F64(stops) * share}rem">
      children()
      <ol class="line-map" aria-hidden="true">
        for stop in 0..stops {
          <li
            class.closed={route is some(open) and not open.has(stop)}
            class.cut={route is some(open) and not (open.has(stop) and open.has(stop + 1))}
          >
            <span>{names[stop]}</span>
          </li>
        }
      </ol>
    </div>
  </figure>
}

// Turns a number of riders into a percentage of a chart's height.
pub data Scale { low: F64, high: F64 } where low < high

// The smallest scale that has zero and all of these.
pub fn Scale.around(values: [F64]) -> Scale {
  var low = 0.0, high = 1.0
  for value in values { (low, high) = (min(low, value), max(high, value)) }
  Scale { low, high }
}

pub fn Scale.at(self, value: F64) -> F64 { @span(value - @low) }

pub fn Scale.span(self, riders: F64) -> F64 { (riders * 1000.0 / (@high - @low)).round() / 10.0 }
