// What the receiver reads as she carries it across the pavement, from the house fronts to the curb.
import ./current { Conductor, Section }
import ./layout { Across, Meter, pavement_width, target }
import ./receiver { Reading, is_loudest, loudest, signal_at, signal_of_all }
import ./survey { Survey }

// A sweep's places are this many centimeters apart, and are numbered from the house fronts.
const spacing = 10
pub const last_place = pavement_width / spacing
pub type Place = Int where 0 <= it <= last_place

pub const sweeps_per_walk = 3

// One that she has taken. Its readings aren't kept, since they follow from the meter.
pub data Sweep { key meter: Meter, peg: Place? = none }

pub fn across_of(place: Place) -> Across { place * spacing }
pub fn in_meters(place: Place) -> Text { "{(F64(across_of(place)) / 100.0).to_fixed(1)} m" }

// A tie goes toward the houses. A dot can wobble off the edge of the pavement.
pub fn place_nearest(paint: Int) -> Place {
  claim every other: Place {
    (gap, other_gap) = ((result * 10 - paint).abs(), (other * 10 - paint).abs())
    gap < other_gap or (gap == other_gap and result <= other)
  }

  (paint - spacing / 2).ceil_div(spacing).clamp(0, last_place)
}

// A reading for each place.
pub fn sweep_at(survey: Survey, meter: Meter) -> List<Reading> {
  claim result.size == 61
  claim every place: Place {
    is_true_at(result[place], survey.sections[meter], place * 10)
  }

  List.filled_by(last_place + 1, place => read_place(survey, meter, place))
}

pub fn read_place(survey: Survey, meter: Meter, place: Place) -> Reading {
  claim is_true_at(result, survey.sections[meter], place * 10)

  // A line with no current, such as a plastic drain, never gives itself away.
  claim any line in survey.sections[meter] {
    (line.line == target or line.current > 0)
      and result.current == line.current
      and result.depth == line.spot.depth
  }

  (heard, across) = (line_read_at(survey, meter, place), across_of(place))
  Reading {
    signal: signal_at(survey.sections[meter], across),
    current: heard.current,
    depth: heard.spot.depth,
    across,
  }
}

// The line whose current and depth a place reads.
pub fn line_read_at(survey: Survey, meter: Meter, place: Place) -> Conductor {
  spec section = survey.sections[meter]
  claim is_loudest(result, section, place * 10)

  // The cable wins a tie. It comes first in a section, and `loudest` keeps the first that it finds.
  claim (result.line == target) == is_loudest(survey.cable_at(meter), section, place * 10)

  loudest(survey.sections[meter], across_of(place)) else panic("a survey has a line at every meter")
}

pub spec fn is_true_at(reading: Reading, section: Section, across: Across) -> Bool {
  reading.across == across
    and reading.signal == signal_of_all(section, across)
    and any line in section {
      is_loudest(line, section, across)
        and reading.current == line.current
        and reading.depth == line.spot.depth
    }
}
