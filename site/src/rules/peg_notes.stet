// Puts her pegs and the tally into words.
import ./current { gap_to }
import ./gauges { milliamps }
import ./layout { Meter, target }
import ./peg_rubric { title_of }
import ./peg_verdicts { judge_peg, peg_reach }
import ./receiver { Reading }
import ./survey { Survey, Trap }
import ./sweep { Place, Sweep, across_of, in_meters, line_read_at, read_place }
import ./tally { outcome_of, tally_of }
import ./tone { Tone }

// A note on a peg, which has the reading there, or on a trap that the tally has something to say
// of.
pub data PegNote { meter: Meter, title: Text, tone: Tone, reading: Reading?, text: Text }

// The pegs come first, and then the traps.
pub fn peg_notes_on(survey: Survey, sweeps: [Sweep]) -> List<PegNote> {
  claim every taken in sweeps {
    if taken.peg is some(place) {
      any note in result {
        note.meter == taken.meter
          and note.title == title_of(judge_peg(survey, taken.meter, place))
          and note.reading == read_place(survey, taken.meter, place)
      }
    }
  }

  sweeps.filter_map(taken => taken.peg.map(place => note_on_peg(survey, taken.meter, place)))
    + survey.traps().filter_map(trap => note_on_trap(survey, sweeps, trap))
}

pub fn tally_sentence(survey: Survey, sweeps: [Sweep]) -> Text? {
  counts = tally_of(survey, sweeps)
  if counts.findable == 0 { return none }
  "You found the cable in {counts.found} of {counts.findable.with_noun("trap", "traps")}."
}

fn note_on_peg(survey: Survey, meter: Meter, place: Place) -> PegNote {
  (title, tone, reason) = match judge_peg(survey, meter, place) {
    :confirmed => ("Peg: Confirmed", Tone.good, Text("The paint was good here."))
    :too_close => (
      "Peg: Too close to tell",
      Tone.fair,
      "The paint had strayed, but was only {survey.dot_gap(meter)} cm off.",
    )
    :found => ("Peg: Found it", Tone.good, "The paint was {survey.dot_gap(meter)} cm off.")
    :wrong_line(line) => ("Peg: Wrong line", Tone.poor, "You pegged the {line.kind.label}.")
    :wide => ("Peg: Wide", Tone.poor, "No line within {peg_reach} cm of it carries any current.")
  }

  off = gap_to(survey.cable_at(meter), across_of(place))
  caution = if off <= peg_reach { louder_line(survey, meter, place) } else { "" }
  PegNote {
    meter,
    title,
    tone,
    reading: read_place(survey, meter, place),
    text: "Your peg, {in_meters(place)} across, is {off} cm from the cable. {reason}{caution}",
  }
}

// A peg can be right over the cable, and still read another line.
fn louder_line(survey: Survey, meter: Meter, place: Place) -> Text {
  heard = line_read_at(survey, meter, place)
  if heard.line == target { return "" }
  " The {heard.kind.label} was louder there, so these are its current and depth."
}

fn note_on_trap(survey: Survey, sweeps: [Sweep], trap: Trap) -> PegNote? {
  (meter, text) = match outcome_of(survey, sweeps, trap) {
    :found => return none
    :not_found(first, place) => (first, advice(survey, first, place))
    :drowned_out => (
      trap.from,
      "The cable was drowned out here. Move the transmitter, and trace it from the other end.",
    )
  }

  PegNote { meter, title: "The trap at {trap.from} m", tone: :fair, reading: none, text }
}

fn advice(survey: Survey, meter: Meter, place: Place) -> Text {
  reading = read_place(survey, meter, place)
  "A sweep could first have found the cable at {meter} m. "
    + "The pointer reads its {milliamps(reading.current)} and {reading.depth} cm at {in_meters(place)} across, peak or no peak."
}
