// The keyboard's shortcuts.
import widgets/shortcuts { Command, Listener }
import ./rules/layout { street_length }
import ./session

pub type Action = play_or_pause | plant_flag | sweep | undo | back | forward | to_start | to_end

const flag_key = "f"
const sweep_key = "s"

pub const commands: List<Command<Action>> = [
  Command { id: Action.play_or_pause, label: "Play or pause", keys: "space" },
  Command { id: Action.plant_flag, label: "Plant a flag", keys: flag_key },
  Command { id: Action.sweep, label: "Sweep across the pavement", keys: sweep_key },
  Command { id: Action.undo, label: "Undo", keys: "mod+z" },
  Command { id: Action.back, label: "Back 1 m", keys: "left" },
  Command { id: Action.forward, label: "Forward 1 m", keys: "right" },
  Command { id: Action.to_start, label: "Rewind to the start", keys: "home" },
  Command { id: Action.to_end, label: "Skip to the end", keys: "end" },
]

var listener = Listener()

pub fn press(event: KeyEvent) {
  pressed = @listener.press(event, commands) else return
  match pressed {
    :play_or_pause => if not event.repeat { session.play_or_pause() }
    :plant_flag => session.plant_flag()
    :sweep => session.sweep()
    // There's no redo, so a key that's held too long mustn't take back all her work.
    :undo => if not event.repeat { session.undo() }
    :back => session.go_to(session.sight.position - 1)
    :forward => session.go_to(session.sight.position + 1)
    :to_start => session.go_to(0)
    :to_end => session.go_to(street_length)
  }
}

// `press` leaves a menu all of its keys. It needs Space and the arrows, but has no use for
// these two.
pub fn press_in_menu(event: KeyEvent) {
  if shortcuts.keys_of(event) == flag_key { session.plant_flag() }
  if shortcuts.keys_of(event) == sweep_key {
    // The menu would otherwise pick the next pace that begins with an S.
    event.prevent_default()
    session.sweep()
  }
}

// On a sweep's pointer these keys move across the pavement, so `press` mustn't hear them.
pub fn press_on_pointer(event: KeyEvent) {
  if event.key is "ArrowLeft" | "ArrowRight" | "Home" | "End" { event.stop_propagation() }
}
