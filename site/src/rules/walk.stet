// A trainee's replay of one survey. The survey is private, so the page can learn of it only through
// `sight` and `answer`.
import ./layout { Meter, street_length }
import ./receiver { Reading }
import ./survey { Survey }
import ./sweep { Place, Sweep, place_nearest, sweep_at, sweeps_per_walk }

pub type Walk {
  survey: Survey,
  pub readonly position: Meter,
  pub readonly flags: List<Meter>,
  pub readonly sweeps: List<Sweep>,
  pub readonly is_revealed: Bool,
}
  // The flags are in order down the street, with at most one to a meter.
  claim every later in 0..@flags.size {
    every earlier in 0..later { @flags[earlier] < @flags[later] }
  }
  // So are the sweeps, and there are never more than three.
  claim every later in 0..@sweeps.size {
    every earlier in 0..later { @sweeps[earlier].meter < @sweeps[later].meter }
  }
  claim @sweeps.size <= 3
  // Nothing that she does changes what's under the street.
  claim every method { identical(@survey, old @survey) }

pub fn Walk.new(take survey: Survey) -> Walk {
  claim is_fresh(result, survey)

  Walk { survey, position: 0, flags: [], sweeps: [], is_revealed: false }
}

// She's at the start of this street, which is covered and has no flags or sweeps.
pub spec fn is_fresh(walk: Walk, survey: Survey) -> Bool {
  identical(walk.survey, survey)
    and walk.position == 0
    and walk.flags.is_empty()
    and walk.sweeps.is_empty()
    and not walk.is_revealed
}

// Playing, skipping and rewinding are all `go_to`. A peg's steps are for the sweep where she
// stands.
pub type Step =
  | go_to(Int)
  | plant_flag
  | pull_flag(Meter)
  | sweep
  | peg(Place)
  | pull_peg
  | peel_back

pub fn Walk.apply(edit self, step: Step) {
  claim identical(@survey, old @survey)
  claim @position
    == if step is :go_to(meter) { meter.clamp(0, street_length) } else { old @position }

  // Moving and sweeping keep her flags, and nothing changes them once she has seen the answer.
  claim if step is not :plant_flag | :pull_flag(_) or old @is_revealed { @flags == old @flags }

  // Planting or pulling a flag touches no other.
  claim if step is :plant_flag and not @is_revealed {
    every meter: Meter {
      @flags.has(meter) == (meter == @position or (old @flags).has(meter))
    }
  }

  claim if step is :pull_flag(pulled) and not @is_revealed {
    every meter: Meter {
      @flags.has(meter) == (meter != pulled and (old @flags).has(meter))
    }
  }

  // Likewise, moving and flagging keep her sweeps and their pegs, and the reveal fixes them.
  claim if step is not :sweep | :peg(_) | :pull_peg or old @is_revealed { @sweeps == old @sweeps }

  // Asking for a sweep adds one where she stands, unless it's swept already or she has had three.
  claim if step is :sweep and not @is_revealed {
    if old @sweeps.size == 3 or is_swept(old @sweeps, @position) {
      @sweeps == old @sweeps
    } else {
      @sweeps.size == old @sweeps.size + 1 and every taken: Sweep {
        @sweeps.has(taken) == (taken == Sweep { meter: @position } or (old @sweeps).has(taken))
      }
    }
  }

  claim if step is :peg(place) and not @is_revealed {
    is_repegged(@sweeps, old @sweeps, @position, place)
  }

  claim if step is :pull_peg and not @is_revealed {
    is_repegged(@sweeps, old @sweeps, @position, none)
  }

  // The street opens only when she asks, at the end of the walk.
  claim @is_revealed == (old @is_revealed or (step is :peel_back and @position == street_length))

  match step {
    :go_to(meter) => @position = meter.clamp(0, street_length)
    :plant_flag => if not @is_revealed and not @flags.has(@position) {
      @flags.insert(@flags.find_where(flag => flag > @position) else @flags.size, @position)
    }
    :pull_flag(meter) => if not @is_revealed and @flags.find(meter) is some(index) {
      _ = @flags.remove(index)
    }
    :sweep => if @can_sweep() and not is_swept(@sweeps, @position) {
      index = @sweeps.find_where(taken => taken.meter > @position) else @sweeps.size
      @sweeps.insert(index, Sweep { meter: @position })
    }
    :peg(place) => @set_peg(place)
    :pull_peg => @set_peg(none)
    :peel_back => if @position == street_length { @is_revealed = true }
  }
}

pub fn Walk.can_sweep(self) -> Bool {
  not @is_revealed and (@sweeps.size < sweeps_per_walk or is_swept(@sweeps, @position))
}

fn is_swept(sweeps: [Sweep], meter: Meter) -> Bool { sweeps.any(taken => taken.meter == meter) }

fn Walk.set_peg(edit self, peg: Place?) {
  if not @is_revealed and @sweeps.find_where(taken => taken.meter == @position) is some(index) {
    @sweeps[index].peg = peg
  }
}

// The sweep at `meter`, if there is one, now has `peg`, and nothing else has changed.
spec fn is_repegged(after: [Sweep], before: [Sweep], meter: Meter, peg: Place?) -> Bool {
  after.size == before.size and every index, was in before {
    after[index] == if was.meter == meter { Sweep { meter, peg } } else { was }
  }
}

pub fn Walk.start_over(edit self) {
  claim is_fresh(self, old @survey)

  self = Walk(@survey)
}

// All that the dashboard draws from. It has a reading for each meter up to her position.
pub data Sight {
  position: Meter,
  readings: List<Reading>,
  flags: List<Meter>,
  sweeps: List<Sweep>,
  // The reading at each place of the sweep where she stands.
  curve: List<Reading>?,
}

pub fn Walk.sight(self) -> Sight {
  claim result.position == @position and result.flags == @flags
  claim result.readings == @survey.readings[..@position + 1]
  claim result.sweeps == @sweeps
  claim (result.curve is none) == every taken in @sweeps { taken.meter != @position }
  claim if result.curve is some(curve) { curve == sweep_at(@survey, @position) }

  Sight {
    position: @position,
    readings: @survey.readings[..@position + 1],
    flags: @flags,
    sweeps: @sweeps,
    curve: if is_swept(@sweeps, @position) { sweep_at(@survey, @position) } else { none },
  }
}

pub fn Sight.latest(self) -> Reading { @readings[@position] }
pub fn Sight.sweeps_left(self) -> Int { sweeps_per_walk - @sweeps.size }

pub fn Sight.peg_here(self) -> Place? {
  (try @sweeps.first_where(taken => taken.meter == @position)).peg
}

pub fn Sight.pointer_start(self) -> Place { @peg_here() else place_nearest(@latest().paint) }

pub fn Walk.answer(self) -> Survey? {
  claim (result is none) == not @is_revealed

  // What she's shown is the street that she walked.
  claim if result is some(shown) { identical(shown, @survey) }

  if @is_revealed { @survey } else { none }
}

// Until the reveal, two streets that have read the same so far, her sweeps included, look the same,
// whatever is buried.
pub proof fn gives_nothing_away(a: Walk, b: Walk) {
  require not a.is_revealed and not b.is_revealed
  require a.position == b.position and a.flags == b.flags and a.sweeps == b.sweeps
  require a.survey.readings[..a.position + 1] == b.survey.readings[..b.position + 1]
  require every taken in a.sweeps {
    sweep_at(a.survey, taken.meter) == sweep_at(b.survey, taken.meter)
  }

  claim a.sight() == b.sight() and a.answer() is none and b.answer() is none
  claim a.can_sweep() == b.can_sweep()
}

// A moment has the same readings and paint, whatever steps led to it.
pub proof fn any_way_there_looks_the_same(start: Walk, steps: [Step], meter: Meter) {
  claim arrive(start, steps, meter).sight().readings == start.survey.readings[..meter + 1]
}

// However she moves, and whatever else she plants or pulls, she sees a flag until she pulls it.
pub proof fn a_flag_stays_until_pulled(start: Walk, steps: [Step], meter: Meter, flag: Meter) {
  require start.sight().flags.has(flag) and not steps.has(:pull_flag(flag))
  claim arrive(start, steps, meter).sight().flags.has(flag)
}

// Whatever she does meanwhile, a sweep reads the same when she returns to it.
pub proof fn a_sweep_reads_the_same_again(start: Walk, steps: [Step]) {
  require start.sight().curve is not none
  claim arrive(start, steps, start.position).sight().curve == start.sight().curve
}

// However she goes about it, she's shown a curve at no more than three meters: of any four moments
// that have one, two are at the same meter.
pub proof fn no_fourth_sweep_is_seen(first: Walk, legs: [List<Step>], stops: [Meter]) {
  require legs.size == stops.size == 3

  spec second = arrive(first, legs[0], stops[0])
  spec third = arrive(second, legs[1], stops[1])
  spec fourth = arrive(third, legs[2], stops[2])

  require first.sight().curve is not none and second.sight().curve is not none
  require third.sight().curve is not none and fourth.sight().curve is not none

  claim stops.has(first.position)
    or stops[0] == stops[1]
    or stops[0] == stops[2]
    or stops[1] == stops[2]
}

fn arrive(start: Walk, steps: [Step], meter: Meter) -> Walk {
  claim identical(result.survey, start.survey) and result.position == meter
  claim every flag in start.flags { result.flags.has(flag) or steps.has(:pull_flag(flag)) }
  claim every taken in start.sweeps { is_swept(result.sweeps, taken.meter) }

  var walk = start
  for step in steps { walk.apply(step) }

  walk.apply(:go_to(meter))
  walk
}
