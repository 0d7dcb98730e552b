// README.md's rules for pegs, for claims only. Like flag_rubric.stet, it has its figures written
// out and calls none of the code that it judges.
import ./current { Conductor }
import ./layout { Across, Meter, target }
import ./peg_verdicts { PegVerdict }
import ./receiver { field_of, is_loudest }
import ./survey { Survey, Trap }
import ./sweep { Place, Sweep }
import ./tally { Outcome }

pub spec fn is_deserved(verdict: PegVerdict, survey: Survey, meter: Meter, peg: Across) -> Bool {
  is_on_cable = is_near_cable(survey, meter, peg, 50)
  is_in_trap = any trap in survey.traps() { trap.from <= meter <= trap.to }
  is_dot_close = is_near_cable(survey, meter, survey.readings[meter].across, 100)
  section = survey.sections[meter]
  match verdict {
    :confirmed => is_on_cable and not is_in_trap
    :too_close => is_on_cable and is_in_trap and is_dot_close
    :found => is_on_cable and is_in_trap and not is_dot_close
    :wrong_line(named) => not is_on_cable
      and section.has(named)
      and is_decoy(named, peg)
      and every line in section {
        not is_decoy(line, peg) or field_of(line, peg) <= field_of(named, peg)
      }
    :wide => not is_on_cable and every line in section { not is_decoy(line, peg) }
  }
}

pub spec fn title_of(verdict: PegVerdict) -> Str {
  match verdict {
    :confirmed => "Peg: Confirmed"
    :too_close => "Peg: Too close to tell"
    :found => "Peg: Found it"
    :wrong_line(_) => "Peg: Wrong line"
    :wide => "Peg: Wide"
  }
}

pub spec fn is_near_cable(survey: Survey, meter: Meter, across: Int, limit: Int) -> Bool {
  survey.lines[target].spot_at(meter) is some(cable) and (across - cable.across).abs() <= limit
}

spec fn is_decoy(line: Conductor, peg: Across) -> Bool {
  line.line != target and line.current > 0 and (peg - line.spot.across).abs() <= 50
}

pub spec fn is_outcome(outcome: Outcome, survey: Survey, sweeps: [Sweep], trap: Trap) -> Bool {
  is_findable = any meter in trap.from..=trap.to { is_findable_at(survey, meter) }
  has_found_it = any taken in sweeps {
    trap.from <= taken.meter <= trap.to
      and taken.peg is some(place)
      and is_deserved(:found, survey, taken.meter, place * 10)
  }

  match outcome {
    :found => is_findable and has_found_it
    :not_found(first, place) => not has_found_it
      and trap.from <= first <= trap.to
      and is_findable_at(survey, first)
      and is_place_to_peg(survey, first, place)
      and every meter in trap.from..first { not is_findable_at(survey, meter) }
    :drowned_out => not is_findable
  }
}

pub spec fn is_findable_at(survey: Survey, meter: Meter) -> Bool {
  not is_near_cable(survey, meter, survey.readings[meter].across, 100) and any place: Place {
    is_near_cable(survey, meter, place * 10, 50) and reads_cable(survey, meter, place)
  }
}

// Of all the places that read the cable it's the nearest, and a tie goes toward the houses.
pub spec fn is_place_to_peg(survey: Survey, meter: Meter, place: Place) -> Bool {
  survey.lines[target].spot_at(meter) is some(cable)
    and reads_cable(survey, meter, place)
    and every other: Place {
      (gap, other_gap) = ((place * 10 - cable.across).abs(), (other * 10 - cable.across).abs())
      not reads_cable(survey, meter, other)
        or gap < other_gap
        or (gap == other_gap and place <= other)
    }
}

pub spec fn reads_cable(survey: Survey, meter: Meter, place: Place) -> Bool {
  section = survey.sections[meter]
  any line in section {
    line.line == target and is_loudest(line, section, place * 10)
  }
}
