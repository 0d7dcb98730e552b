// Undo's history, and how a change is taken back.
part of walk

// A change to a flag or a peg, with her marks from before it, or a new sweep.
type Change = marked(Marks) | swept

// Her flags and pegs at one moment.
type Marks { flags: List<Meter>, sweeps: List<Sweep> }
  claim are_in_order(@flags)
  claim every taken in @sweeps { peg_at(@sweeps, taken.meter) == taken.peg }

pub fn Walk.can_undo(self) -> Bool { not @is_revealed and not @history.is_empty() }

// The next press of Undo is a sweep's, and so will take nothing back.
pub fn Walk.is_sweeps_turn(self) -> Bool { @can_undo() and @history.last() is some(:swept) }

fn Walk.marks(self) -> Marks { Marks { flags: @flags, sweeps: @sweeps } }
fn Walk.remember(edit self) { @history.push(:marked(@marks())) }

// She has seen the curve of each sweep that she has taken, so it stays, and stays spent.
fn Walk.take_back(edit self) {
  change = @history.pop() else panic("there's nothing to undo")
  :marked(before) = change else return
  @flags = before.flags
  @sweeps = @sweeps.map(taken => Sweep { ..taken, peg: peg_at(before.sweeps, taken.meter) })
}
