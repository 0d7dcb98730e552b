// A trainee's replay of one survey: where she stands, and her flags, sweeps and pegs.
import ./layout { Meter, street_length }
import ./receiver { Reading }
import ./survey { Survey }
import ./sweep { Place, Sweep, place_nearest, sweep_at, sweeps_per_walk }

part walk/sight, walk/undo, walk/step_rubric, proofs/walk

pub type Walk {
  survey: Survey,
  pub readonly position: Meter,
  pub readonly flags: List<Meter>,
  pub readonly sweeps: List<Sweep>,
  pub readonly is_revealed: Bool,
  // Each change that Undo hasn't yet come to, with the latest last.
  history: List<UndoEntry>,
}
  // The flags are in order down the street, with at most one to a meter.
  claim are_ascending(@flags)
  // So are the sweeps, and there are never more than three.
  claim every later in 0..@sweeps.size {
    every earlier in 0..later { @sweeps[earlier].meter < @sweeps[later].meter }
  }
  claim @sweeps.size <= 3
  // Each peg that Undo could bring back still has a sweep to go in.
  claim every entry in @history {
    if entry is :changed(before) {
      every peg in before.pegs { is_swept(@sweeps, peg.meter) }
    }
  }
  // Nothing that she does changes what's under the street.
  claim every method { identical(@survey, old @survey) }

spec fn are_ascending(flags: [Meter]) -> Bool {
  every later in 0..flags.size {
    every earlier in 0..later { flags[earlier] < flags[later] }
  }
}

pub fn Walk.new(take survey: Survey) -> Walk {
  claim is_fresh(result, survey)

  Walk { survey, position: 0, flags: [], sweeps: [], is_revealed: false, history: [] }
}

// She's at the start of this street, which is covered and has no flags, sweeps or changes to undo.
pub spec fn is_fresh(walk: Walk, survey: Survey) -> Bool {
  identical(walk.survey, survey)
    and walk.position == 0
    and walk.flags.is_empty()
    and walk.sweeps.is_empty()
    and not walk.is_revealed
    and walk.history.is_empty()
}

// Playing, skipping and rewinding are all `go_to`. A peg's steps are for the sweep where she
// stands.
pub type Step =
  | go_to(Int)
  | plant_flag
  | pull_flag(Meter)
  | sweep
  | peg(Place)
  | pull_peg
  | undo
  | peel_back

pub fn Walk.apply(edit self, step: Step) {
  claim follows_street_rules(old self, step, self)
  claim follows_flag_rules(old self, step, self)
  claim follows_sweep_rules(old self, step, self)
  claim follows_undo_rules(old self, step, self)

  match step {
    :go_to(meter) => @position = meter.clamp(0, street_length)
    :plant_flag => if not @is_revealed and not @flags.has(@position) {
      @remember()
      @flags.insert(@flags.find_where(flag => flag > @position) else @flags.size, @position)
    }
    :pull_flag(meter) => if not @is_revealed and @flags.find(meter) is some(index) {
      @remember()
      _ = @flags.remove(index)
    }
    :sweep => if @can_sweep() and not is_swept(@sweeps, @position) {
      index = @sweeps.find_where(taken => taken.meter > @position) else @sweeps.size
      @sweeps.insert(index, Sweep { meter: @position })
      @history.push(:swept)
    }
    :peg(place) => @set_peg(place)
    :pull_peg => @set_peg(none)
    :undo => if @can_undo() { @take_back() }
    :peel_back => if @position == street_length { @is_revealed = true }
  }
}

pub fn Walk.can_sweep(self) -> Bool {
  not @is_revealed and (@sweeps.size < sweeps_per_walk or is_swept(@sweeps, @position))
}

fn is_swept(sweeps: [Sweep], meter: Meter) -> Bool { sweeps.any(taken => taken.meter == meter) }

fn Walk.set_peg(edit self, peg: Place?) {
  if not @is_revealed and @sweeps.find_where(taken => taken.meter == @position) is some(index) {
    if @sweeps[index].peg == peg { return }
    @remember()
    @sweeps[index].peg = peg
  }
}

pub fn Walk.start_over(edit self) {
  claim is_fresh(self, old @survey)

  self = Walk(@survey)
}
