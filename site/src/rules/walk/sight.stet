// What the page may see of a walk. Its survey is private, so the page can learn of it only through
// `sight` and `answer`.
part of walk

// All that the dashboard draws from. It has a reading for each meter up to her position.
pub data Sight {
  position: Meter,
  readings: List<Reading>,
  flags: List<Meter>,
  sweeps: List<Sweep>,
  // The reading at each place of the sweep where she stands.
  curve: List<Reading>?,
}

pub fn Walk.sight(self) -> Sight {
  claim result.position == @position and result.flags == @flags
  claim result.readings == @survey.readings[..@position + 1]
  claim result.sweeps == @sweeps
  claim (result.curve is none) == every taken in @sweeps { taken.meter != @position }
  claim if result.curve is some(curve) { curve == sweep_at(@survey, @position) }

  Sight {
    position: @position,
    readings: @survey.readings[..@position + 1],
    flags: @flags,
    sweeps: @sweeps,
    curve: if is_swept(@sweeps, @position) { sweep_at(@survey, @position) } else { none },
  }
}

pub fn Sight.latest(self) -> Reading { @readings[@position] }
pub fn Sight.sweeps_left(self) -> Int { sweeps_per_walk - @sweeps.size }

pub fn Sight.peg_here(self) -> Place? {
  (try @sweeps.first_where(taken => taken.meter == @position)).peg
}

pub fn Sight.pointer_start(self) -> Place { @peg_here() else place_nearest(@latest().across) }

pub fn Walk.answer(self) -> Survey? {
  claim (result is none) == not @is_revealed

  // What she's shown is the street that she walked.
  claim if result is some(shown) { identical(shown, @survey) }

  if @is_revealed { @survey } else { none }
}
