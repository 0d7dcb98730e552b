// Undo's history, and how a change is taken back.
part of walk

// What one press of Undo comes to: a change to a flag or a peg, or a new sweep.
type UndoEntry = changed(before: Snapshot) | swept

// Her flags and pegs at one moment, which are all that Undo restores.
type Snapshot { flags: List<Meter>, pegs: List<Peg> }
  claim are_ascending(@flags)
  // There's at most one peg to a meter.
  claim every peg in @pegs { @peg_at(peg.meter) == peg.place }

data Peg { meter: Meter, place: Place }

fn Snapshot.peg_at(self, meter: Meter) -> Place? {
  @pegs.first_where(peg => peg.meter == meter)?.place
}

pub fn Walk.can_undo(self) -> Bool { not @is_revealed and not @history.is_empty() }

// The next press of Undo is a sweep's, and so will take nothing back.
pub fn Walk.is_sweeps_turn(self) -> Bool { @can_undo() and @history.last() is some(:swept) }

fn Walk.snapshot(self) -> Snapshot {
  claim matches(self, result)

  pegs = @sweeps.filter_map(taken => taken.peg.map(place => Peg { meter: taken.meter, place }))
  Snapshot { flags: @flags, pegs }
}

fn Walk.remember(edit self) { @history.push(:changed(@snapshot())) }

// She has seen the curve of each sweep that she has taken, so it stays, and stays spent.
fn Walk.take_back(edit self) {
  entry = @history.pop() else panic("there's nothing to undo")
  :changed(before) = entry else return
  @flags = before.flags
  @sweeps = @sweeps.map(taken => Sweep { ..taken, peg: before.peg_at(taken.meter) })
}
