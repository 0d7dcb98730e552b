// A real receiver sings higher as the signal grows, which is just what makes a wrong line tempting.
import icons { Icon }
import ../audio/beeper { Beeper }
import ../rules/receiver { Signal }
import ../session

var is_on = false

fn toggle() {
  Beeper.switch_on()
  @is_on = not @is_on
}

// The dial spans two octaves.
fn pitch_of(signal: Signal) -> F64 { 220.0 * 2.0.pow(F64(signal) / 50.0) }

expect pitch_of(0) == 220.0 and pitch_of(100) == 880.0

task chirp_at_each_reading {
  run while @is_on
  restart on session.sight.position

  Beeper.beep(pitch_of(session.sight.latest().signal))
}

pub view Speaker(...button) {
  <button
    aria-label="Sound"
    data-tip="Hear the signal"
    aria-pressed={@is_on}
    on.click={toggle()}
    ...
  >
    <Icon name={if @is_on { icons.volume_2 } else { icons.volume_x }}/>
  </button>
}
