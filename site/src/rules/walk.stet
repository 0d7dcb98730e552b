// A trainee's replay of one survey. The survey is private, so the page can learn of it only through
// `sight` and `answer`.
import ./layout { Meter, street_length }
import ./receiver { Reading }
import ./survey { Survey }
import ./sweep { Place, Sweep, place_nearest, sweep_at, sweeps_per_walk }

pub type Walk {
  survey: Survey,
  pub readonly position: Meter,
  pub readonly flags: List<Meter>,
  pub readonly sweeps: List<Sweep>,
  pub readonly is_revealed: Bool,
  // Each change that Undo hasn't yet come to, with the latest last.
  history: List<Change>,
}
  // The flags are in order down the street, with at most one to a meter.
  claim are_in_order(@flags)
  // So are the sweeps, and there are never more than three.
  claim every later in 0..@sweeps.size {
    every earlier in 0..later { @sweeps[earlier].meter < @sweeps[later].meter }
  }
  claim @sweeps.size <= 3
  // Each peg that Undo could bring back still has a sweep to go in.
  claim every change in @history {
    if change is :marked(before) {
      every taken in before.sweeps { is_swept(@sweeps, taken.meter) }
    }
  }
  // Nothing that she does changes what's under the street.
  claim every method { identical(@survey, old @survey) }

// A change to a flag or a peg, with her marks from before it, or a new sweep.
type Change = marked(Marks) | swept

// Her flags and pegs at one moment.
type Marks { flags: List<Meter>, sweeps: List<Sweep> }
  claim are_in_order(@flags)
  claim every taken in @sweeps { peg_at(@sweeps, taken.meter) == taken.peg }

spec fn are_in_order(flags: [Meter]) -> Bool {
  every later in 0..flags.size {
    every earlier in 0..later { flags[earlier] < flags[later] }
  }
}

pub fn Walk.new(take survey: Survey) -> Walk {
  claim is_fresh(result, survey)

  Walk { survey, position: 0, flags: [], sweeps: [], is_revealed: false, history: [] }
}

// She's at the start of this street, which is covered and has no flags, sweeps or changes to undo.
pub spec fn is_fresh(walk: Walk, survey: Survey) -> Bool {
  identical(walk.survey, survey)
    and walk.position == 0
    and walk.flags.is_empty()
    and walk.sweeps.is_empty()
    and not walk.is_revealed
    and walk.history.is_empty()
}

// Playing, skipping and rewinding are all `go_to`. A peg's steps are for the sweep where she
// stands.
pub type Step =
  | go_to(Int)
  | plant_flag
  | pull_flag(Meter)
  | sweep
  | peg(Place)
  | pull_peg
  | undo
  | peel_back

pub fn Walk.apply(edit self, step: Step) {
  claim identical(@survey, old @survey)
  claim @position
    == if step is :go_to(meter) { meter.clamp(0, street_length) } else { old @position }

  // Moving and sweeping keep her flags, and nothing changes them once she has seen the answer.
  claim if step is not :plant_flag | :pull_flag(_) | :undo or old @is_revealed {
    @flags == old @flags
  }

  // Planting or pulling a flag touches no other.
  claim if step is :plant_flag and not @is_revealed {
    every meter: Meter {
      @flags.has(meter) == (meter == @position or (old @flags).has(meter))
    }
  }

  claim if step is :pull_flag(pulled) and not @is_revealed {
    every meter: Meter {
      @flags.has(meter) == (meter != pulled and (old @flags).has(meter))
    }
  }

  // Likewise, moving and flagging keep her sweeps and their pegs, and the reveal fixes them.
  claim if step is not :sweep | :peg(_) | :pull_peg | :undo or old @is_revealed {
    @sweeps == old @sweeps
  }

  // Asking for a sweep adds one where she stands, unless it's swept already or she has had three.
  claim if step is :sweep and not @is_revealed {
    if old @sweeps.size == 3 or is_swept(old @sweeps, @position) {
      @sweeps == old @sweeps
    } else {
      @sweeps.size == old @sweeps.size + 1 and every taken: Sweep {
        @sweeps.has(taken) == (taken == Sweep { meter: @position } or (old @sweeps).has(taken))
      }
    }
  }

  claim if step is :peg(place) and not @is_revealed {
    is_repegged(@sweeps, old @sweeps, @position, place)
  }

  claim if step is :pull_peg and not @is_revealed {
    is_repegged(@sweeps, old @sweeps, @position, none)
  }

  // A step is remembered just when it changes a flag or a peg, or takes a new sweep.
  claim if step is not :undo {
    if not has_marks(self, old @marks()) {
      @history == old @history + [Change.marked(old @marks())]
    } else if @sweeps.size > old @sweeps.size {
      @history == old @history + [Change.swept]
    } else {
      @history == old @history
    }
  }

  // Undo forgets the last such step. It puts every flag and peg where it was before that, and for a
  // sweep it touches none of them.
  claim if step is :undo {
    if old @is_revealed or old @history.is_empty() {
      identical(self, old self)
    } else {
      spec last = old @history.size - 1
      @history == (old @history)[..last] and match (old @history)[last] {
        :marked(before) => has_marks(self, before)
        :swept => @flags == old @flags and @sweeps == old @sweeps
      }
    }
  }

  // It never takes a sweep or gives one back.
  claim if step is :undo {
    @sweeps.size == old @sweeps.size
      and every index, was in old @sweeps { @sweeps[index].meter == was.meter }
  }

  // The street opens only when she asks, at the end of the walk.
  claim @is_revealed == (old @is_revealed or (step is :peel_back and @position == street_length))

  match step {
    :go_to(meter) => @position = meter.clamp(0, street_length)
    :plant_flag => if not @is_revealed and not @flags.has(@position) {
      @remember()
      @flags.insert(@flags.find_where(flag => flag > @position) else @flags.size, @position)
    }
    :pull_flag(meter) => if not @is_revealed and @flags.find(meter) is some(index) {
      @remember()
      _ = @flags.remove(index)
    }
    :sweep => if @can_sweep() and not is_swept(@sweeps, @position) {
      index = @sweeps.find_where(taken => taken.meter > @position) else @sweeps.size
      @sweeps.insert(index, Sweep { meter: @position })
      @history.push(:swept)
    }
    :peg(place) => @set_peg(place)
    :pull_peg => @set_peg(none)
    :undo => if @can_undo() { @take_back() }
    :peel_back => if @position == street_length { @is_revealed = true }
  }
}

pub fn Walk.can_sweep(self) -> Bool {
  not @is_revealed and (@sweeps.size < sweeps_per_walk or is_swept(@sweeps, @position))
}

fn is_swept(sweeps: [Sweep], meter: Meter) -> Bool { sweeps.any(taken => taken.meter == meter) }

fn Walk.set_peg(edit self, peg: Place?) {
  if not @is_revealed and @sweeps.find_where(taken => taken.meter == @position) is some(index) {
    if @sweeps[index].peg == peg { return }
    @remember()
    @sweeps[index].peg = peg
  }
}

// The sweep at `meter`, if there is one, now has `peg`, and nothing else has changed.
spec fn is_repegged(after: [Sweep], before: [Sweep], meter: Meter, peg: Place?) -> Bool {
  after.size == before.size and every index, was in before {
    after[index] == if was.meter == meter { Sweep { meter, peg } } else { was }
  }
}

pub fn Walk.can_undo(self) -> Bool { not @is_revealed and not @history.is_empty() }

// The next press of Undo is a sweep's, and so will take nothing back.
pub fn Walk.is_sweeps_turn(self) -> Bool { @can_undo() and @history.last() is some(:swept) }

fn Walk.marks(self) -> Marks { Marks { flags: @flags, sweeps: @sweeps } }
fn Walk.remember(edit self) { @history.push(:marked(@marks())) }

// She has seen the curve of each sweep that she has taken, so it stays, and stays spent.
fn Walk.take_back(edit self) {
  change = @history.pop() else panic("there's nothing to undo")
  :marked(before) = change else return
  @flags = before.flags
  @sweeps = @sweeps.map(taken => Sweep { ..taken, peg: peg_at(before.sweeps, taken.meter) })
}

fn peg_at(sweeps: [Sweep], meter: Meter) -> Place? {
  (try sweeps.first_where(taken => taken.meter == meter)).peg
}

// The walk has these flags and pegs, and no others. A sweep with no peg makes no difference.
spec fn has_marks(walk: Walk, marks: Marks) -> Bool {
  walk.flags == marks.flags
    and every taken in walk.sweeps { taken.peg is none or marks.sweeps.has(taken) }
    and every taken in marks.sweeps { taken.peg is none or walk.sweeps.has(taken) }
}

pub fn Walk.start_over(edit self) {
  claim is_fresh(self, old @survey)

  self = Walk(@survey)
}

// All that the dashboard draws from. It has a reading for each meter up to her position.
pub data Sight {
  position: Meter,
  readings: List<Reading>,
  flags: List<Meter>,
  sweeps: List<Sweep>,
  // The reading at each place of the sweep where she stands.
  curve: List<Reading>?,
}

pub fn Walk.sight(self) -> Sight {
  claim result.position == @position and result.flags == @flags
  claim result.readings == @survey.readings[..@position + 1]
  claim result.sweeps == @sweeps
  claim (result.curve is none) == every taken in @sweeps { taken.meter != @position }
  claim if result.curve is some(curve) { curve == sweep_at(@survey, @position) }

  Sight {
    position: @position,
    readings: @survey.readings[..@position + 1],
    flags: @flags,
    sweeps: @sweeps,
    curve: if is_swept(@sweeps, @position) { sweep_at(@survey, @position) } else { none },
  }
}

pub fn Sight.latest(self) -> Reading { @readings[@position] }
pub fn Sight.sweeps_left(self) -> Int { sweeps_per_walk - @sweeps.size }
pub fn Sight.peg_here(self) -> Place? { peg_at(@sweeps, @position) }
pub fn Sight.pointer_start(self) -> Place { @peg_here() else place_nearest(@latest().paint) }

pub fn Walk.answer(self) -> Survey? {
  claim (result is none) == not @is_revealed

  // What she's shown is the street that she walked.
  claim if result is some(shown) { identical(shown, @survey) }

  if @is_revealed { @survey } else { none }
}

// Until the reveal, two streets that have read the same so far, her sweeps included, look the same,
// whatever is buried.
pub proof fn gives_nothing_away(a: Walk, b: Walk) {
  require not a.is_revealed and not b.is_revealed
  require a.position == b.position and a.flags == b.flags and a.sweeps == b.sweeps
  require a.survey.readings[..a.position + 1] == b.survey.readings[..b.position + 1]
  require every taken in a.sweeps {
    sweep_at(a.survey, taken.meter) == sweep_at(b.survey, taken.meter)
  }

  claim a.sight() == b.sight() and a.answer() is none and b.answer() is none
  claim a.can_sweep() == b.can_sweep()
  claim if a.history == b.history {
    a.can_undo() == b.can_undo() and a.is_sweeps_turn() == b.is_sweeps_turn()
  }
}

// A moment has the same readings and paint, whatever steps led to it.
pub proof fn any_way_there_looks_the_same(start: Walk, steps: [Step], meter: Meter) {
  claim arrive(start, steps, meter).sight().readings == start.survey.readings[..meter + 1]
}

// However she moves, and whatever else she plants or pulls, she sees a flag until she pulls it
// or presses Undo.
pub proof fn a_flag_stays_until_pulled(start: Walk, steps: [Step], meter: Meter, flag: Meter) {
  require start.sight().flags.has(flag) and not steps.has(:pull_flag(flag)) and not steps.has(:undo)
  claim arrive(start, steps, meter).sight().flags.has(flag)
}

// Whatever she does meanwhile, a sweep reads the same when she returns to it.
pub proof fn a_sweep_reads_the_same_again(start: Walk, steps: [Step]) {
  require start.sight().curve is not none
  claim arrive(start, steps, start.position).sight().curve == start.sight().curve
}

// However she goes about it, she's shown a curve at no more than three meters: of any four moments
// that have one, two are at the same meter.
pub proof fn no_fourth_sweep_is_seen(first: Walk, legs: [List<Step>], stops: [Meter]) {
  require legs.size == stops.size == 3

  spec second = arrive(first, legs[0], stops[0])
  spec third = arrive(second, legs[1], stops[1])
  spec fourth = arrive(third, legs[2], stops[2])

  require first.sight().curve is not none and second.sight().curve is not none
  require third.sight().curve is not none and fourth.sight().curve is not none

  claim stops.has(first.position)
    or stops[0] == stops[1]
    or stops[0] == stops[2]
    or stops[1] == stops[2]
}

// A slip costs her nothing. Wherever she goes and whatever she sweeps before she notices it, one
// Undo for each new sweep and one more have her flags and pegs as they were, and leave her earlier
// changes still to be undone.
pub proof fn a_slip_can_be_undone(start: Walk, slip: Step, steps: [Step], meter: Meter) {
  require slip is not :undo and only_looks(steps)

  spec slipped = after_step(start, slip)

  require not has_marks(slipped, start.marks())

  spec noticed = arrive(slipped, steps, meter)
  spec mended = after_step(after_undos(noticed, noticed.sweeps.size - slipped.sweeps.size), :undo)

  claim has_marks(mended, start.marks()) and mended.history == start.history
}

// Nor does a slip on Sweep cost her anything more. Wherever she goes before she notices it, one
// Undo leaves her flags, her pegs and her place alone, and her earlier changes still to be undone.
pub proof fn undo_after_a_sweep_costs_nothing(start: Walk, meter: Meter) {
  spec swept = after_step(start, :sweep)
  spec undone = after_step(after_step(swept, :go_to(meter)), :undo)

  require swept.sweeps != start.sweeps

  claim undone.flags == start.flags and undone.sweeps == swept.sweeps and undone.position == meter
  claim undone.history == start.history and swept.is_sweeps_turn()
}

spec fn only_looks(steps: [Step]) -> Bool {
  every step in steps { step is :go_to(_) | :sweep }
}

fn after_undos(start: Walk, presses: Int) -> Walk {
  require 0 <= presses <= start.history.size and not start.is_revealed
  claim result.history == start.history[..start.history.size - presses] and not result.is_revealed

  var walk = start
  for pressed in 0..presses {
    invariant walk.history == start.history[..start.history.size - pressed] and not walk.is_revealed

    walk.apply(:undo)
  }

  walk
}

fn after_step(start: Walk, step: Step) -> Walk {
  var walk = start
  walk.apply(step)
  walk
}

fn arrive(start: Walk, steps: [Step], meter: Meter) -> Walk {
  claim identical(result.survey, start.survey) and result.position == meter
  claim every flag in start.flags {
    result.flags.has(flag) or steps.has(:pull_flag(flag)) or steps.has(:undo)
  }

  claim every taken in start.sweeps { is_swept(result.sweeps, taken.meter) }
  claim if only_looks(steps) {
    result.is_revealed == start.is_revealed
      and result.history.size - start.history.size == result.sweeps.size - start.sweeps.size >= 0
      and result.history[..start.history.size] == start.history
  }

  var walk = start
  for step in steps { walk.apply(step) }

  walk.apply(:go_to(meter))
  walk
}
