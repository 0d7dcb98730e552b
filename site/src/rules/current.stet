// How the transmitter's current spreads through a layout. It only ever flows down the street.
import ./layout { Kind, Layout, Line, Meter, Percent, Spot, street_length, target }

pub type Microamps = Int where it >= 0

pub const transmitter_current = 90_000

// Out of each thousand microamps, this many leak into the soil in a meter.
const soil_loss = 5

// A bare line picks up current when it's within this many centimeters of the cable.
const coupling_gap = 70

// One line, where it passes through a slice across the street.
pub data Conductor { key line: Int, kind: Kind, spot: Spot, current: Microamps }
pub type Section = List<Conductor>

// The slice at each meter of the street.
pub fn sections(lines: Layout) -> List<Section> {
  claim result.size == street_length + 1
  claim every meter in 0..=street_length { is_slice(result[meter], lines, meter) }

  var currents = List<Microamps>.filled(lines.size, 0), found = List<Section>()
  currents[target] = transmitter_current
  for meter in 0..=street_length {
    share_out(edit currents, lines.map(line => share_taken(line, lines[target], meter)))
    found.push(section_at(lines, currents, meter))
    currents = currents.map(after_a_meter)
  }

  found
}

// How much of the cable's current passes to `line` at this meter.
pub fn share_taken(line: Line, cable: Line, meter: Meter) -> Percent {
  here = line.spot_at(meter) else return 0
  there = cable.spot_at(meter) else return 0
  match line.link {
    :joined(joint, share) if joint == meter => share
    :bare(share) if are_close(here, there) => share
    else => 0
  }
}

fn are_close(a: Spot, b: Spot) -> Bool {
  (sideways, down) = (a.across - b.across, a.depth - b.depth)
  sideways * sideways + down * down <= coupling_gap * coupling_gap
}

fn share_out(edit currents: List<Microamps>, shares: [Percent]) {
  require currents.size == shares.size >= 1

  // Whatever another line gains, the cable loses.
  claim currents.sum() == old currents.sum()
  claim currents.size == shares.size and currents[target] <= old currents[target]

  for line in 1..shares.size {
    taken = currents[target] * shares[line] / 100
    currents[target] -= taken
    currents[line] += taken
  }
}

fn after_a_meter(current: Microamps) -> Microamps {
  claim result <= current

  current - current * soil_loss / 1000
}

fn section_at(lines: Layout, currents: [Microamps], meter: Meter) -> Section {
  claim is_slice(result, lines, meter)

  var section = List<Conductor>()
  for index, line in lines {
    spot = line.spot_at(meter) else continue
    section.push(Conductor { line: index, kind: line.kind, spot, current: currents[index] })
  }

  section
}

// It has each line that passes this meter, just once, where the layout puts it, and nothing else.
pub spec fn is_slice(section: Section, lines: Layout, meter: Meter) -> Bool {
  are_real = every found in section {
    0 <= found.line < lines.size
      and lines[found.line].spot_at(meter) == found.spot
      and lines[found.line].kind == found.kind
  }

  has_all = every index, line in lines {
    line.spot_at(meter) is none or any found in section { found.line == index }
  }

  are_real and has_all and every at in 1..section.size { section[at - 1].line < section[at].line }
}
