// When a tap makes the page jump, some other control can end up under her finger. So that spot of
// the screen is covered, until a second tap there can no longer be a slip.
import browser

// This is a little over a second, so that a tap at just a second is caught too.
const slip_time = 1100ms

// Her last tap or click, until `slip_time` has passed. Its position is read only after a jump,
// since a test that reads one needs Chromium, and is far slower.
var tap: MouseEvent? = none
var covered: (F64, F64)? = none

pub action hear_tap(event: PointerEvent) {
  restart if running

  @tap = browser.event_of(event.handle)?.as<MouseEvent>()
  @covered = none
  await sleep(slip_time)
  @tap = none
  @covered = none
}

// The page scrolls only through here.
pub action jump_to(id: Str) {
  overlap if running

  before = window.scroll_y
  Window.scroll_into_view(id)
  await next_draw()
  if window.scroll_y != before { @covered = @tap.map(tap => (tap.client_x, tap.client_y)) }
}

pub view Shield() {
  (x, y) = @covered else return

  // The focus stays where it is, and a finger that's still down when this goes presses nothing.
  <div
    class="shield"
    style.left="{x}px"
    style.top="{y}px"
    on.mousedown={event.prevent_default()}
    on.touchstart={event.prevent_default()}
    on.pointerup={event.stop_propagation()}
  />
}
