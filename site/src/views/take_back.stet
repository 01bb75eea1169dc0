// The button that undoes a pouring, which is under the meadow and at the summer's end.
import ../session
import ./clicks { is_deliberate }

pub view TakeBack() {
  <button
    disabled={not session.can_take_back}
    on.click={if is_deliberate(event) { session.take_back() }}
  >
    "Take back"
  </button>
}
