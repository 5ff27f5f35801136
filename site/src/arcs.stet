// Journeys drawn as arcs between their stops, each as thick as it has riders.
import ./journeys { Journey }

const thickest = 14.0
const ring_radius = 17

// The arcs that `is_marked` picks are drawn last, in the color `--marked`.
pub view Arcs(rides: [Journey], stops: Size, is_marked: fn(Journey) -> Bool) {
  most = rides.map(ride => ride.riders).max() else return
  ordered = rides.sorted_by(ride => is_marked(ride))

  <svg viewBox="0 0 {stops} {stops - 1}" preserveAspectRatio="none">
    for ride in ordered.filter(ride => ride.from < ride.to) key (ride.from, ride.to) {
      length = ride.to - ride.from
      <path
        class.marked={is_marked(ride)}
        d="M {ride.from} {stops - 1} A {F64(length) / 2.0} {length} 0 0 1 {ride.to} {stops - 1}"
        stroke-width={thickness(ride.riders, most)}
      />
    }
  </svg>

  // A journey within one place is a ring. The drawing above is stretched, and would squash it.
  <svg class="rings">
    for ride in ordered.filter(ride => ride.from == ride.to) key ride.from {
      <circle
        class.marked={is_marked(ride)}
        cx="{(100.0 * F64(ride.from) / F64(stops)).to_fixed(2)}%"
        cy={-ring_radius}
        r={ring_radius}
        stroke-width={thickness(ride.riders, most)}
      />
    }
  </svg>
}

fn thickness(riders: Size, most: Size) -> Text {
  max(thickest * F64(riders) / F64(most), 0.5).to_fixed(1)
}
