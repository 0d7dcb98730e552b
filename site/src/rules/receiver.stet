// What the locator's receiver reads. At each meter she steps forward, moves over whichever line is
// loudest from there, reads it and paints a dot. The receiver can't tell her which line that is.
import ./current { Conductor, Section }
import ./layout { Across, Meter }

pub type Signal = Int where 0 <= it <= 100

// `current` is in microamps, and `depth` in centimeters. `across` is where it was taken, in
// centimeters from the house fronts. On the walk, though not in a sweep, she paints a dot there.
pub data Reading { signal: Signal, current: Int, depth: Int, across: Int }

// How much field it takes to move the signal's needle by one mark.
const field_per_mark = 15

// A line's field at the surface grows with its current, and fades with depth and to either side.
pub fn loudness(conductor: Conductor, across: Across) -> Int {
  claim result == field_of(conductor, across)

  (sideways, depth) = (conductor.spot.across - across, conductor.spot.depth)
  conductor.current * depth / (depth * depth + sideways * sideways)
}

// The formula in README.md. The claims use this, so that a slip in `loudness` can't hide in both.
pub spec fn field_of(line: Conductor, across: Across) -> Int {
  (depth, aside) = (line.spot.depth, line.spot.across - across)
  line.current * depth / (depth * depth + aside * aside)
}

pub fn signal_at(section: Section, across: Across) -> Signal {
  claim result == signal_of_all(section, across)

  min(section.sum(conductor => loudness(conductor, across)) / field_per_mark, 100)
}

pub spec fn signal_of_all(section: Section, across: Across) -> Int {
  min(section.sum(line => field_of(line, across)) / 15, 100)
}

pub fn loudest(section: Section, from: Across) -> Conductor? {
  claim (result is none) == section.is_empty()
  claim if result is some(found) { is_loudest(found, section, from) }

  section.max_by(conductor => loudness(conductor, from))
}

pub spec fn is_loudest(line: Conductor, section: Section, from: Across) -> Bool {
  section.has(line) and every other in section { field_of(other, from) <= field_of(line, from) }
}

pub fn read_over(followed: Conductor, section: Section, meter: Meter) -> Reading {
  claim is_faithful(result, followed)
  claim result.signal == signal_of_all(section, followed.spot.across)

  Reading {
    signal: signal_at(section, followed.spot.across),
    current: followed.current + followed.current * wobble(meter, 1, 10) / 1000,
    depth: followed.spot.depth + wobble(meter, 2, 2),
    across: followed.spot.across + wobble(meter, 3, 5),
  }
}

pub spec fn is_faithful(reading: Reading, line: Conductor) -> Bool {
  (reading.current - line.current).abs() * 100 <= line.current
    and (reading.depth - line.spot.depth).abs() <= 2
    and (reading.across - line.spot.across).abs() <= 5
}

// A hand's unsteadiness, up to `most` either way. It's the same on every street and every replay.
fn wobble(meter: Meter, channel: u8, most: u8) -> Int {
  claim result.abs() <= most

  mixed = (meter + 17) * (meter + 31 * Int(channel)) * 7919 % 1009
  mixed % (2 * Int(most) + 1) - most
}
