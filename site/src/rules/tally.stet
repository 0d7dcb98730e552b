// In which traps a sweep could find the cable, and in which of those she did.
import ./current { gap_to }
import ./layout { Meter, target }
import ./peg_rubric { is_findable_at, is_near_cable, is_outcome, is_place_to_peg, reads_cable }
import ./peg_verdicts { clear_gap, judge_peg, peg_reach }
import ./receiver { is_loudest }
import ./survey { Survey, Trap }
import ./sweep { Place, Sweep, across_of, last_place, line_read_at, place_nearest, read_place }

// `not_found` has the first meter at which a sweep could have found the cable, and where to peg it.
pub type Outcome = found | not_found(meter: Meter, place: Place) | drowned_out

pub fn outcome_of(survey: Survey, sweeps: [Sweep], trap: Trap) -> Outcome {
  claim is_outcome(result, survey, sweeps, trap)

  (first, best) = first_chance(survey, trap) else return :drowned_out
  is_found = sweeps.any(taken => {
    trap.covers(taken.meter)
      and taken.peg is some(place)
      and judge_peg(survey, taken.meter, place) is :found
  })

  if is_found { :found } else { :not_found(meter: first, place: best) }
}

fn first_chance(survey: Survey, trap: Trap) -> (Meter, Place)? {
  for meter in trap.from..=trap.to {
    if place_to_peg(survey, meter) is some(place) { return (meter, place) }
  }

  none
}

fn place_to_peg(survey: Survey, meter: Meter) -> Place? {
  claim (result is not none) == is_findable_at(survey, meter)
  claim if result is some(place) { is_place_to_peg(survey, meter, place) }

  if survey.dot_gap(meter) <= clear_gap { return none }
  cable = survey.cable_at(meter)
  places = List<Place>.filled_by(last_place + 1, place => place)
  readers = places.filter(place => reads_cable_nearby(survey, meter, place))
  prove every place: Place {
    places[place] == place and readers.has(place) == reads_cable_nearby(survey, meter, place)
  }

  readers.min_by(place => (gap_to(cable, across_of(place)), place))
}

fn reads_cable_nearby(survey: Survey, meter: Meter, place: Place) -> Bool {
  claim result
    == (is_near_cable(survey, meter, place * 10, 50) and reads_cable(survey, meter, place))

  gap_to(survey.cable_at(meter), across_of(place)) <= peg_reach
    and line_read_at(survey, meter, place).line == target
}

pub data Tally { found: Int, findable: Int }

pub fn tally_of(survey: Survey, sweeps: [Sweep]) -> Tally {
  spec traps = survey.traps()
  claim result.found == traps.count(trap => is_outcome(:found, survey, sweeps, trap))
  claim result.findable == traps.count(trap => not is_outcome(:drowned_out, survey, sweeps, trap))

  // Neither two pegs in one trap nor a lucky one in a drowned trap can make it 2 of 1.
  claim result.found <= result.findable

  outcomes = survey.traps().map(trap => outcome_of(survey, sweeps, trap))
  Tally {
    found: outcomes.count(outcome => outcome is :found),
    findable: outcomes.count(outcome => outcome is not :drowned_out),
  }
}

// She's never told that the cable was drowned out, if she could have read it and got a Found it.
pub proof fn a_cable_that_reads_is_not_drowned(
  survey: Survey,
  sweeps: [Sweep],
  trap: Trap,
  meter: Meter,
  place: Place,
) {
  require trap.covers(meter) and judge_peg(survey, meter, place) is :found
  require is_loudest(survey.cable_at(meter), survey.sections[meter], place * 10)

  claim outcome_of(survey, sweeps, trap) is not :drowned_out
}

// Where she's sent, the pointer reads the cable's own figures, and a peg would have counted.
pub proof fn the_advice_would_have_worked(
  survey: Survey,
  sweeps: [Sweep],
  trap: Trap,
  meter: Meter,
  place: Place,
) {
  require outcome_of(survey, sweeps, trap) == :not_found(meter: meter, place: place)

  spec cable = survey.cable_at(meter)
  spec reading = read_place(survey, meter, place)
  claim reading.current == cable.current and reading.depth == cable.spot.depth
  claim judge_peg(survey, meter, place) is :found
  claim outcome_of(survey, [Sweep { meter, peg: place }], trap) is :found

  // So would one right over the cable.
  spec over_cable = place_nearest(cable.spot.across)
  claim outcome_of(survey, [Sweep { meter, peg: over_cable }], trap) is :found
}
