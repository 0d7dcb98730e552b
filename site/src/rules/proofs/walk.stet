// The rules that take more than one step to state. The page runs none of this.
part of walk

// Until the reveal, two streets that have read the same so far, her sweeps included, look the same,
// whatever is buried.
pub proof fn gives_nothing_away(a: Walk, b: Walk) {
  require not a.is_revealed and not b.is_revealed
  require a.position == b.position and a.flags == b.flags and a.sweeps == b.sweeps
  require a.survey.readings[..a.position + 1] == b.survey.readings[..b.position + 1]
  require every taken in a.sweeps {
    sweep_at(a.survey, taken.meter) == sweep_at(b.survey, taken.meter)
  }

  claim a.sight() == b.sight() and a.answer() is none and b.answer() is none
  claim a.can_sweep() == b.can_sweep()
  claim if a.history == b.history {
    a.can_undo() == b.can_undo() and a.is_sweeps_turn() == b.is_sweeps_turn()
  }
}

// A moment has the same readings and paint, whatever steps led to it.
pub proof fn any_way_there_looks_the_same(start: Walk, steps: [Step], meter: Meter) {
  claim arrive(start, steps, meter).sight().readings == start.survey.readings[..meter + 1]
}

// However she moves, and whatever else she plants or pulls, she sees a flag until she pulls it
// or presses Undo.
pub proof fn a_flag_stays_until_pulled(start: Walk, steps: [Step], meter: Meter, flag: Meter) {
  require start.sight().flags.has(flag) and not steps.has(:pull_flag(flag)) and not steps.has(:undo)
  claim arrive(start, steps, meter).sight().flags.has(flag)
}

// Whatever she does meanwhile, a sweep reads the same when she returns to it.
pub proof fn a_sweep_reads_the_same_again(start: Walk, steps: [Step]) {
  require start.sight().curve is not none
  claim arrive(start, steps, start.position).sight().curve == start.sight().curve
}

// However she goes about it, she's shown a curve at no more than three meters: of any four moments
// that have one, two are at the same meter.
pub proof fn no_fourth_sweep_is_seen(first: Walk, legs: [List<Step>], stops: [Meter]) {
  require legs.size == stops.size == 3

  spec second = arrive(first, legs[0], stops[0])
  spec third = arrive(second, legs[1], stops[1])
  spec fourth = arrive(third, legs[2], stops[2])

  require first.sight().curve is not none and second.sight().curve is not none
  require third.sight().curve is not none and fourth.sight().curve is not none

  claim stops.has(first.position)
    or stops[0] == stops[1]
    or stops[0] == stops[2]
    or stops[1] == stops[2]
}

// A slip costs her nothing. Wherever she goes and whatever she sweeps before she notices it, one
// Undo for each new sweep and one more have her flags and pegs as they were, and leave her earlier
// changes still to be undone.
pub proof fn a_slip_can_be_undone(start: Walk, slip: Step, steps: [Step], meter: Meter) {
  require slip is not :undo and only_looks(steps)

  spec slipped = after_step(start, slip)

  require not matches(slipped, start.snapshot())

  spec noticed = arrive(slipped, steps, meter)
  spec mended = after_step(after_undos(noticed, noticed.sweeps.size - slipped.sweeps.size), :undo)

  claim matches(mended, start.snapshot()) and mended.history == start.history
}

// Nor does a slip on Sweep cost her anything more. Wherever she goes before she notices it, one
// Undo leaves her flags, her pegs and her place alone, and her earlier changes still to be undone.
pub proof fn undo_after_a_sweep_costs_nothing(start: Walk, meter: Meter) {
  spec swept = after_step(start, :sweep)
  spec undone = after_step(after_step(swept, :go_to(meter)), :undo)

  require swept.sweeps != start.sweeps

  claim undone.flags == start.flags and undone.sweeps == swept.sweeps and undone.position == meter
  claim undone.history == start.history and swept.is_sweeps_turn()
}

spec fn only_looks(steps: [Step]) -> Bool {
  every step in steps { step is :go_to(_) | :sweep }
}

// A claim can't call `Walk.apply`, which edits, so these three take their steps on a copy. Only the
// proofs and the tests use them.
fn after_undos(start: Walk, presses: Int) -> Walk {
  require 0 <= presses <= start.history.size and not start.is_revealed
  claim result.history == start.history[..start.history.size - presses] and not result.is_revealed

  var walk = start
  for pressed in 0..presses {
    invariant walk.history == start.history[..start.history.size - pressed] and not walk.is_revealed

    walk.apply(:undo)
  }

  walk
}

fn after_step(start: Walk, step: Step) -> Walk {
  var walk = start
  walk.apply(step)
  walk
}

fn arrive(start: Walk, steps: [Step], meter: Meter) -> Walk {
  claim identical(result.survey, start.survey) and result.position == meter
  claim every flag in start.flags {
    result.flags.has(flag) or steps.has(:pull_flag(flag)) or steps.has(:undo)
  }

  claim every taken in start.sweeps { is_swept(result.sweeps, taken.meter) }
  claim if only_looks(steps) {
    result.is_revealed == start.is_revealed
      and result.history.size - start.history.size == result.sweeps.size - start.sweeps.size >= 0
      and result.history[..start.history.size] == start.history
  }

  var walk = start
  for step in steps { walk.apply(step) }

  walk.apply(:go_to(meter))
  walk
}
