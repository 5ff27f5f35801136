// The line's stops, with a button between each two that joins or separates them.
import icons { Icon }
import widgets/toasts
import ./places
import ./workbook

pub view JoinPicker() {
  <div class="joins" role="group" aria-label="Join stops into places">
    <p class="hint">
      "Press the link between two stops to join them as one place, or to separate them."
    </p>
    <ol>
      for stop, name in workbook.stop_names key stop {
        to_next = places.joins.to_next.get(stop)
        <li
          class.joins-next={to_next == true}
          class.joins-previous={stop > 0 and places.joins.to_next[stop - 1]}
        >
          <span>{name}</span>
          if to_next is some(is_joined) { <Link stop={stop} is_joined={is_joined}/> }
        </li>
      }
    </ol>
  </div>
}

view Link(stop: Size, is_joined: Bool) {
  live name = workbook.stop_names[stop]
  live next = workbook.stop_names[stop + 1]
  live label = if is_joined { "Separate {@name} from {@next}" } else { "Join {@name} to {@next}" }

  fn press() {
    if is_joined { return places.separate(stop) }
    if not places.join(stop) {
      toasts.show(
        "{@name} wasn't joined to {@next}, since the journeys need at least two places.",
        kind: :error,
      )
    }
  }

  <button class="ghost icon" aria-label={@label} data-tip={@label} on.click={press()}>
    <Icon name={if is_joined { icons.link_2 } else { icons.unlink_2 }}/>
  </button>
}
