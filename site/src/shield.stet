// When a tap makes the page jump, some other control can end up under her finger. So that spot of
// the screen is covered, until a second tap there can no longer be a slip.

// This is a little over a second, so that a tap at just a second is caught too.
const slip_time = 1100ms

// Where she last tapped or clicked, unless she has pressed a key since or `slip_time` has passed.
var tapped: (F64, F64)? = none
var has_jumped = false

pub action hear_tap(event: PointerEvent) {
  restart if running

  @tapped = (event.client_x, event.client_y)
  @has_jumped = false
  await sleep(slip_time)
  @tapped = none
}

pub fn hear_key() { @tapped = none }

// The page scrolls only through here.
pub fn jump_to(id: Str) {
  @has_jumped = true
  Window.scroll_into_view(id)
}

pub view Shield() {
  if not @has_jumped { return }

  (x, y) = @tapped else return

  // The focus stays where it is, and a finger that's still down when this goes presses nothing.
  <div
    class="shield"
    style.left="{x}px"
    style.top="{y}px"
    on.mousedown={event.prevent_default()}
    on.touchstart={event.prevent_default()}
    on.pointerup={event.stop_propagation()}
  ></div>
}
