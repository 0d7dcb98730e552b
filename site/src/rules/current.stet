// How the transmitter's current spreads through a layout. It only ever flows down the street.
import ./layout { Kind, Layout, Line, Meter, Percent, Spot, street_length, target }

pub type Microamps = Int where it >= 0

pub const transmitter_current = 90_000

// Out of each thousand microamps, this many leak into the soil in a meter.
const soil_loss = 5

// A bare line picks up current when it's within this many centimeters of the cable.
const coupling_gap = 70

// One line, where it passes through a slice across the street.
pub data Conductor { key line: Int, kind: Kind, spot: Spot, current: Microamps }
pub type Section = List<Conductor>

pub fn gap_to(line: Conductor, across: Int) -> Int { (line.spot.across - across).abs() }

// The slice at each meter of the street.
pub fn sections(lines: Layout) -> List<Section> {
  claim result.size == street_length + 1
  claim every meter in 0..=street_length { is_slice(result[meter], lines, meter) }
  claim every meter in 0..=street_length { has_true_currents(result[meter], lines, meter) }

  var currents = List<Microamps>.filled(lines.size, 0), found = List<Section>()
  currents[target] = transmitter_current
  for meter in 0..=street_length {
    invariant found.size == meter and currents.size == lines.size
    invariant every line in 0..lines.size { currents[line] == arriving(lines, meter, line) }
    invariant every done in 0..meter {
      is_slice(found[done], lines, done) and has_true_currents(found[done], lines, done)
    }

    shares = lines.map(line => share_taken(line, lines[target], meter))
    prove shares == shares_due(lines, meter)
    share_out(edit currents, shares)
    prove every line in 0..lines.size { currents[line] == carried(lines, meter, line) }
    found.push(section_at(lines, currents, meter))
    currents = currents.map(after_a_meter)
  }

  found
}

// How much of the cable's current passes to `line` at this meter.
pub fn share_taken(line: Line, cable: Line, meter: Meter) -> Percent {
  claim never panics
  claim result == share_due(line, cable, meter)

  here = line.spot_at(meter) else return 0
  there = cable.spot_at(meter) else return 0
  match line.link {
    :joined(joint, share) if joint == meter => share
    :bare(share) if are_close(here, there) => share
    else => 0
  }
}

fn are_close(a: Spot, b: Spot) -> Bool {
  (sideways, down) = (a.across - b.across, a.depth - b.depth)
  sideways * sideways + down * down <= coupling_gap * coupling_gap
}

fn share_out(edit currents: List<Microamps>, shares: [Percent]) {
  require currents.size == shares.size >= 1

  // Whatever another line gains, the cable loses.
  claim currents.sum() == old currents.sum()
  claim currents.size == shares.size and currents[target] <= old currents[target]

  claim currents[target] == left_on_cable(old currents[target], shares, shares.size)
  claim every line in 1..shares.size {
    currents[line]
      == old currents[line] + left_on_cable(old currents[target], shares, line) * shares[line] / 100
  }

  for line in 1..shares.size {
    taken = currents[target] * shares[line] / 100
    currents[target] -= taken
    currents[line] += taken
  }
}

fn after_a_meter(current: Microamps) -> Microamps {
  claim result <= current

  current - current * soil_loss / 1000
}

fn section_at(lines: Layout, currents: [Microamps], meter: Meter) -> Section {
  claim is_slice(result, lines, meter)
  claim every found in result {
    found.line < currents.size and found.current == currents[found.line]
  }

  var section = List<Conductor>()
  for index, line in lines {
    spot = line.spot_at(meter) else continue
    section.push(Conductor { line: index, kind: line.kind, spot, current: currents[index] })
  }

  section
}

// It has each line that passes this meter, just once, where the layout puts it, and nothing else.
pub spec fn is_slice(section: Section, lines: Layout, meter: Meter) -> Bool {
  are_real = every found in section {
    0 <= found.line < lines.size
      and lines[found.line].spot_at(meter) == found.spot
      and lines[found.line].kind == found.kind
  }

  has_all = every index, line in lines {
    line.spot_at(meter) is none or any found in section { found.line == index }
  }

  are_real and has_all and every at in 1..section.size { section[at - 1].line < section[at].line }
}

// The rest is README.md's model of the current, with its figures written out. It's for claims only.
pub spec fn has_true_currents(section: Section, lines: Layout, meter: Meter) -> Bool {
  every found in section {
    0 <= found.line < lines.size and found.current == carried(lines, meter, found.line)
  }
}

// A line's current at a meter, once the shares there have been taken.
spec fn carried(lines: Layout, meter: Meter, line: Int) -> Int {
  require 0 <= line < lines.size

  shares = shares_due(lines, meter)
  cable = arriving(lines, meter, target)
  if line == target { return left_on_cable(cable, shares, lines.size) }
  arriving(lines, meter, line) + left_on_cable(cable, shares, line) * shares[line] / 100
}

// The transmitter feeds the cable alone, and the soil takes 0.5% from one meter to the next.
spec fn arriving(lines: Layout, meter: Int, line: Int) -> Int {
  require 0 <= line < lines.size and 0 <= meter <= street_length + 1

  if meter == 0 {
    return if line == target { 90_000 } else { 0 }
  }

  before = carried(lines, meter - 1, line)
  before - before * 5 / 1000
}

// The lines take their shares in turn. This is what's left for the one whose turn it is.
spec fn left_on_cable(current: Int, shares: [Int], turn: Int) -> Int {
  require turn <= shares.size

  if turn <= 1 { return current }
  left = left_on_cable(current, shares, turn - 1)
  left - left * shares[turn - 1] / 100
}

spec fn shares_due(lines: Layout, meter: Meter) -> [Int] {
  lines.map(line => share_due(line, lines[target], meter))
}

spec fn share_due(line: Line, cable: Line, meter: Meter) -> Int {
  (some(a), some(b)) = (line.spot_at(meter), cable.spot_at(meter)) else return 0
  (aside, down) = (a.across - b.across, a.depth - b.depth)
  match line.link {
    :insulated => 0
    :joined(joint, share) => if meter == joint { share } else { 0 }
    :bare(share) => if aside * aside + down * down <= 70 * 70 { share } else { 0 }
  }
}
