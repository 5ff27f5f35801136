// A button that removes something from a list. The next item takes its place under the button, so
// a double click only counts once.
import icons { Icon }

pub view RemoveButton(on.remove, ...button) {
  <button on.click={if event.click_count <= 1 { on.remove() }} ...>
    <Icon name={icons.trash}/>
  </button>
}
