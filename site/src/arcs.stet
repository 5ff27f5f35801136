// Journeys drawn as arcs between their stops, each as thick as it has riders.
import ./journeys { Journey }

const thickest = 14.0

// The arcs that `is_marked` picks are drawn last, in the color `--marked`.
pub view Arcs(rides: [Journey], stops: Size, is_marked: fn(Journey) -> Bool) {
  most = rides.map(ride => ride.riders).max() else return

  <svg viewBox="0 0 {stops} {stops - 1}" preserveAspectRatio="none">
    for ride in rides.sorted_by(ride => is_marked(ride)) key (ride.from, ride.to) {
      length = ride.to - ride.from
      <path
        class.marked={is_marked(ride)}
        d="M {ride.from} {stops - 1} A {F64(length) / 2.0} {length} 0 0 1 {ride.to} {stops - 1}"
        stroke-width={max(thickest * F64(ride.riders) / F64(most), 0.5).to_fixed(1)}
      />
    }
  </svg>
}
