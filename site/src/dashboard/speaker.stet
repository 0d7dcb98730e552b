// A real receiver sings higher as the signal grows, which is just what makes a wrong line tempting.
import browser
import icons { Icon }
import ../rules/receiver { Signal }
import ../session

var is_on = false

// A browser allows sound only after a click, so this is made when the sound is first turned on.
var audio: AudioContext? = none

fn toggle() {
  if @audio is none and window.supports("AudioContext") { @audio = AudioContext() }
  @is_on = not @is_on
}

// The dial spans two octaves.
fn pitch_of(signal: Signal) -> F64 { 220.0 * 2.0.pow(F64(signal) / 50.0) }

expect pitch_of(0) == 220.0 and pitch_of(100) == 880.0

task chirp_at_each_reading {
  run while @is_on
  restart on session.sight.position

  context = @audio else return
  now = context.current_time
  tone =
    OscillatorNode(context, frequency: pitch_of(session.sight.latest().signal), type: :triangle)
  volume = GainNode(context)
  volume.gain.set_value_at_time(0.15, now)
  volume.gain.exponential_ramp_to_value_at_time(0.001, now + 0.4)
  tone.connect(volume)
  volume.connect(context.destination)
  tone.start(now)
  tone.stop(now + 0.4)
}

pub view Speaker(...button) {
  <button
    aria-label="Sound"
    data-tip="Hear the signal"
    aria-pressed={@is_on}
    on.click={toggle()}
    ...
  >
    <Icon name={if @is_on { icons.volume_2 } else { icons.volume_x }}/>
  </button>
}
