// A trainee's replay of one survey: where she stands, and her flags, sweeps and pegs.
import ./layout { Meter, street_length }
import ./receiver { Reading }
import ./survey { Survey }
import ./sweep { Place, Sweep, place_nearest, sweep_at, sweeps_per_walk }

part walk/sight, walk/undo, proofs/walk

pub type Walk {
  survey: Survey,
  pub readonly position: Meter,
  pub readonly flags: List<Meter>,
  pub readonly sweeps: List<Sweep>,
  pub readonly is_revealed: Bool,
  // Each change that Undo hasn't yet come to, with the latest last.
  history: List<Change>,
}
  // The flags are in order down the street, with at most one to a meter.
  claim are_in_order(@flags)
  // So are the sweeps, and there are never more than three.
  claim every later in 0..@sweeps.size {
    every earlier in 0..later { @sweeps[earlier].meter < @sweeps[later].meter }
  }
  claim @sweeps.size <= 3
  // Each peg that Undo could bring back still has a sweep to go in.
  claim every change in @history {
    if change is :marked(before) {
      every taken in before.sweeps { is_swept(@sweeps, taken.meter) }
    }
  }
  // Nothing that she does changes what's under the street.
  claim every method { identical(@survey, old @survey) }

spec fn are_in_order(flags: [Meter]) -> Bool {
  every later in 0..flags.size {
    every earlier in 0..later { flags[earlier] < flags[later] }
  }
}

pub fn Walk.new(take survey: Survey) -> Walk {
  claim is_fresh(result, survey)

  Walk { survey, position: 0, flags: [], sweeps: [], is_revealed: false, history: [] }
}

// She's at the start of this street, which is covered and has no flags, sweeps or changes to undo.
pub spec fn is_fresh(walk: Walk, survey: Survey) -> Bool {
  identical(walk.survey, survey)
    and walk.position == 0
    and walk.flags.is_empty()
    and walk.sweeps.is_empty()
    and not walk.is_revealed
    and walk.history.is_empty()
}

// Playing, skipping and rewinding are all `go_to`. A peg's steps are for the sweep where she
// stands.
pub type Step =
  | go_to(Int)
  | plant_flag
  | pull_flag(Meter)
  | sweep
  | peg(Place)
  | pull_peg
  | undo
  | peel_back

pub fn Walk.apply(edit self, step: Step) {
  claim identical(@survey, old @survey)
  claim @position
    == if step is :go_to(meter) { meter.clamp(0, street_length) } else { old @position }

  // Moving and sweeping keep her flags, and nothing changes them once she has seen the answer.
  claim if step is not :plant_flag | :pull_flag(_) | :undo or old @is_revealed {
    @flags == old @flags
  }

  // Planting or pulling a flag touches no other.
  claim if step is :plant_flag and not @is_revealed {
    every meter: Meter {
      @flags.has(meter) == (meter == @position or (old @flags).has(meter))
    }
  }

  claim if step is :pull_flag(pulled) and not @is_revealed {
    every meter: Meter {
      @flags.has(meter) == (meter != pulled and (old @flags).has(meter))
    }
  }

  // Likewise, moving and flagging keep her sweeps and their pegs, and the reveal fixes them.
  claim if step is not :sweep | :peg(_) | :pull_peg | :undo or old @is_revealed {
    @sweeps == old @sweeps
  }

  // Asking for a sweep adds one where she stands, unless it's swept already or she has had three.
  claim if step is :sweep and not @is_revealed {
    if old @sweeps.size == 3 or is_swept(old @sweeps, @position) {
      @sweeps == old @sweeps
    } else {
      @sweeps.size == old @sweeps.size + 1 and every taken: Sweep {
        @sweeps.has(taken) == (taken == Sweep { meter: @position } or (old @sweeps).has(taken))
      }
    }
  }

  claim if step is :peg(place) and not @is_revealed {
    is_repegged(@sweeps, old @sweeps, @position, place)
  }

  claim if step is :pull_peg and not @is_revealed {
    is_repegged(@sweeps, old @sweeps, @position, none)
  }

  // A step is remembered just when it changes a flag or a peg, or takes a new sweep.
  claim if step is not :undo {
    if not has_marks(self, old @marks()) {
      @history == old @history + [Change.marked(old @marks())]
    } else if @sweeps.size > old @sweeps.size {
      @history == old @history + [Change.swept]
    } else {
      @history == old @history
    }
  }

  // Undo forgets the last such step. It puts every flag and peg where it was before that, and for a
  // sweep it touches none of them.
  claim if step is :undo {
    if old @is_revealed or old @history.is_empty() {
      identical(self, old self)
    } else {
      spec last = old @history.size - 1
      @history == (old @history)[..last] and match (old @history)[last] {
        :marked(before) => has_marks(self, before)
        :swept => @flags == old @flags and @sweeps == old @sweeps
      }
    }
  }

  // It never takes a sweep or gives one back.
  claim if step is :undo {
    @sweeps.size == old @sweeps.size
      and every index, was in old @sweeps { @sweeps[index].meter == was.meter }
  }

  // The street opens only when she asks, at the end of the walk.
  claim @is_revealed == (old @is_revealed or (step is :peel_back and @position == street_length))

  match step {
    :go_to(meter) => @position = meter.clamp(0, street_length)
    :plant_flag => if not @is_revealed and not @flags.has(@position) {
      @remember()
      @flags.insert(@flags.find_where(flag => flag > @position) else @flags.size, @position)
    }
    :pull_flag(meter) => if not @is_revealed and @flags.find(meter) is some(index) {
      @remember()
      _ = @flags.remove(index)
    }
    :sweep => if @can_sweep() and not is_swept(@sweeps, @position) {
      index = @sweeps.find_where(taken => taken.meter > @position) else @sweeps.size
      @sweeps.insert(index, Sweep { meter: @position })
      @history.push(:swept)
    }
    :peg(place) => @set_peg(place)
    :pull_peg => @set_peg(none)
    :undo => if @can_undo() { @take_back() }
    :peel_back => if @position == street_length { @is_revealed = true }
  }
}

pub fn Walk.can_sweep(self) -> Bool {
  not @is_revealed and (@sweeps.size < sweeps_per_walk or is_swept(@sweeps, @position))
}

fn is_swept(sweeps: [Sweep], meter: Meter) -> Bool { sweeps.any(taken => taken.meter == meter) }

fn peg_at(sweeps: [Sweep], meter: Meter) -> Place? {
  (try sweeps.first_where(taken => taken.meter == meter)).peg
}

fn Walk.set_peg(edit self, peg: Place?) {
  if not @is_revealed and @sweeps.find_where(taken => taken.meter == @position) is some(index) {
    if @sweeps[index].peg == peg { return }
    @remember()
    @sweeps[index].peg = peg
  }
}

// The sweep at `meter`, if there is one, now has `peg`, and nothing else has changed.
spec fn is_repegged(after: [Sweep], before: [Sweep], meter: Meter, peg: Place?) -> Bool {
  after.size == before.size and every index, was in before {
    after[index] == if was.meter == meter { Sweep { meter, peg } } else { was }
  }
}

pub fn Walk.start_over(edit self) {
  claim is_fresh(self, old @survey)

  self = Walk(@survey)
}
