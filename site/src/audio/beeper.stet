// All of the page's sound. This folder can't import the rest, so a beep depends on its pitch alone.
pub module

import browser

// This is a port so that a test can listen.
pub port Beeper {
  switch_on()
  beep(pitch: F64)
}

// A browser allows sound only after a click, so this is made when the sound is first turned on.
var audio: AudioContext? = none

pub data RealBeeper {}

pub RealBeeper is Beeper {
  fn switch_on(self) {
    if beeper.audio is none and window.supports("AudioContext") { beeper.audio = AudioContext() }
  }

  fn beep(self, pitch: F64) {
    context = beeper.audio else return
    now = context.current_time
    tone = OscillatorNode(context, frequency: pitch, type: :triangle)
    volume = GainNode(context)
    volume.gain.set_value_at_time(0.15, now)
    volume.gain.exponential_ramp_to_value_at_time(0.001, now + 0.4)
    tone.connect(volume)
    volume.connect(context.destination)
    tone.start(now)
    tone.stop(now + 0.4)
  }
}
