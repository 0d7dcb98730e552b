// How each peg is judged once the street is open.
import ./current { Conductor, gap_to }
import ./layout { Meter, target }
import ./peg_rubric { is_deserved }
import ./receiver { loudest }
import ./survey { Survey }
import ./sweep { Place, across_of }

// A peg is on a line if it's within this many centimeters of it.
pub const peg_reach = 50

// A dot has to be further than this from the cable, for a peg to tell the two apart.
pub const clear_gap = 100

pub type PegVerdict = confirmed | too_close | found | wrong_line(Conductor) | wide

pub fn judge_peg(survey: Survey, meter: Meter, place: Place) -> PegVerdict {
  claim is_deserved(result, survey, meter, place * 10)

  // She can't find the cable by pegging her own dot.
  claim if result is :found { (place * 10 - survey.readings[meter].across).abs() > 50 }

  // Paint is never confirmed unless it's really over the cable.
  claim if result is :confirmed {
    survey.lines[target].spot_at(meter) is some(spot)
      and (survey.readings[meter].across - spot.across).abs() <= 5
  }

  across = across_of(place)
  if gap_to(survey.cable_at(meter), across) <= peg_reach {
    if survey.followed[meter].line == target { return :confirmed }
    return if survey.dot_gap(meter) <= clear_gap { :too_close } else { :found }
  }

  near =
    survey.sections[meter].filter(line => line.current > 0 and gap_to(line, across) <= peg_reach)
  if loudest(near, across) is some(line) { :wrong_line(line) } else { :wide }
}
