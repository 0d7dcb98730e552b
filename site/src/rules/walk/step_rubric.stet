// What one step may do to a walk, a subject at a time. `Walk.apply` claims all of it, and it's for
// claims only.
part of walk

// Only `go_to` moves her, and the street opens only when she asks, at the end of the walk.
spec fn follows_street_rules(before: Walk, step: Step, after: Walk) -> Bool {
  position = if step is :go_to(meter) { meter.clamp(0, street_length) } else { before.position }
  is_peeled_back = step is :peel_back and position == street_length
  after.position == position and after.is_revealed == (before.is_revealed or is_peeled_back)
}

// Planting or pulling a flag touches no other. Moving and sweeping keep her flags, and nothing
// changes them once she has seen the answer.
spec fn follows_flag_rules(before: Walk, step: Step, after: Walk) -> Bool {
  if before.is_revealed { return after.flags == before.flags }

  match step {
    :plant_flag => every meter: Meter {
      after.flags.has(meter) == (meter == before.position or before.flags.has(meter))
    }
    :pull_flag(pulled) => every meter: Meter {
      after.flags.has(meter) == (meter != pulled and before.flags.has(meter))
    }
    :undo => true  // `follows_undo_rules` says what it does to them.
    else => after.flags == before.flags
  }
}

// Likewise, moving and flagging keep her sweeps and their pegs, and the reveal fixes them.
spec fn follows_sweep_rules(before: Walk, step: Step, after: Walk) -> Bool {
  if before.is_revealed { return after.sweeps == before.sweeps }

  match step {
    :sweep => is_swept_as_asked(after.sweeps, before.sweeps, before.position)
    :peg(place) => is_repegged(after.sweeps, before.sweeps, before.position, place)
    :pull_peg => is_repegged(after.sweeps, before.sweeps, before.position, none)
    // It never takes a sweep or gives one back.
    :undo => after.sweeps.size == before.sweeps.size
      and every index, was in before.sweeps { after.sweeps[index].meter == was.meter }
    else => after.sweeps == before.sweeps
  }
}

// Asking for a sweep adds one at `meter`, unless it's swept already or she has had three.
spec fn is_swept_as_asked(after: [Sweep], before: [Sweep], meter: Meter) -> Bool {
  if before.size == 3 or is_swept(before, meter) { return after == before }

  after.size == before.size + 1 and every taken: Sweep {
    after.has(taken) == (taken == Sweep { meter } or before.has(taken))
  }
}

// The sweep at `meter`, if there is one, now has `peg`, and nothing else has changed.
spec fn is_repegged(after: [Sweep], before: [Sweep], meter: Meter, peg: Place?) -> Bool {
  after.size == before.size and every index, was in before {
    after[index] == if was.meter == meter { Sweep { meter, peg } } else { was }
  }
}

spec fn follows_undo_rules(before: Walk, step: Step, after: Walk) -> Bool {
  if step is :undo { is_undone(before, after) } else { is_remembered(before, after) }
}

// A step is remembered just when it changes a flag or a peg, or takes a new sweep.
spec fn is_remembered(before: Walk, after: Walk) -> Bool {
  if not matches(after, before.snapshot()) {
    after.history == before.history + [UndoEntry.changed(before.snapshot())]
  } else if after.sweeps.size > before.sweeps.size {
    after.history == before.history + [UndoEntry.swept]
  } else {
    after.history == before.history
  }
}

// Undo forgets the last such step. It puts every flag and peg where it was before that, and for a
// sweep it touches none of them.
spec fn is_undone(before: Walk, after: Walk) -> Bool {
  if before.is_revealed or before.history.is_empty() { return identical(after, before) }

  last = before.history.size - 1
  after.history == before.history[..last] and match before.history[last] {
    :changed(saved) => matches(after, saved)
    :swept => after.flags == before.flags and after.sweeps == before.sweeps
  }
}

// The walk has these flags and pegs, and no others. A sweep with no peg makes no difference.
spec fn matches(walk: Walk, snapshot: Snapshot) -> Bool {
  walk.flags == snapshot.flags
    and every taken in walk.sweeps {
      if taken.peg is some(place) { snapshot.pegs.has(Peg { meter: taken.meter, place }) }
    }
    and every peg in snapshot.pegs { walk.sweeps.has(Sweep { meter: peg.meter, peg: peg.place }) }
}
