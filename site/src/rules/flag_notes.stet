// Puts a report into words: what the readings said at each flag, and what was really there.
import ./clues { Change, change_up_to, jolt_fall_percent, look_back, sag_percent }
import ./current { Conductor, share_taken }
import ./layout { Meter, target }
import ./flag_verdicts { JudgedFlag, Report, FlagVerdict, trap_just_left }
import ./receiver { loudness }
import ./survey { Survey, Trap }
import ./tone { Tone }

// `flag` is the flag's number, or none for a trap that she missed.
pub data FlagNote {
  meter: Meter,
  flag: Int?,
  title: Text,
  tone: Tone,
  evidence: Change,
  seen: Text,
  buried: Text,
}

// A note for each flag and each missed trap, in order down the street.
pub fn flag_notes_on(survey: Survey, report: Report) -> List<FlagNote> {
  claim result.size == report.judged_flags.size + report.missed().size
  claim every index, judged in report.judged_flags {
    any note in result { explains_flag(note, judged, index + 1) }
  }

  claim every trap in report.missed() {
    any note in result { explains_miss(note, survey, trap) }
  }

  claim every at in 1..result.size { result[at - 1].meter <= result[at].meter }

  var notes = report.missed().map(trap => note_on_miss(survey, trap))
  for index, judged in report.judged_flags { notes.push(note_on_flag(survey, judged, index + 1)) }

  notes.sorted_by(note => note.meter)
}

spec fn explains_flag(note: FlagNote, judged: JudgedFlag, number: Int) -> Bool {
  note.flag == number
    and note.meter == judged.meter
    and note.evidence == judged.evidence
    and note.title == name_of(judged.verdict)
    and (note.tone == :good) == (judged.verdict is :caught(_))
    and (note.tone == :poor) == (judged.verdict is :false_alarm)
}

// It shows the clue that she walked past.
spec fn explains_miss(note: FlagNote, survey: Survey, trap: Trap) -> Bool {
  note.flag is none
    and note.meter == trap.from
    and note.tone == :poor
    and note.evidence.before == survey.readings[max(trap.from - 1, 0)]
    and note.evidence.after == survey.readings[trap.from]
}

spec fn name_of(verdict: FlagVerdict) -> Str {
  match verdict {
    :caught(_) => "Good call"
    :late(_) => "Right, but late"
    :again(_) => "Already called"
    :fair_doubt => "Fair doubt"
    :false_alarm => "False alarm"
  }
}

pub fn summary(report: Report) -> Text {
  count = report.false_alarms()
  alarms = if count == 0 {
    "No false alarms"
  } else {
    count.with_noun("false alarm", "false alarms")
  }

  if report.traps.is_empty() {
    return "A trouble-free walk: the paint never left the cable. {alarms}."
  }

  late = if report.late() > 0 { ", {report.late()} flagged late" } else { "" }
  "{report.caught()} of {report.traps.size.with_noun("trap", "traps")} caught in time{late}. {alarms}."
}

fn note_on_miss(survey: Survey, trap: Trap) -> FlagNote {
  claim explains_miss(result, survey, trap)

  evidence = change_up_to(survey.readings, trap.from, 1)
  FlagNote {
    meter: trap.from,
    flag: none,
    title: "Missed trap",
    tone: :poor,
    evidence,
    seen: describe(evidence),
    buried: story_of(survey, trap),
  }
}

fn note_on_flag(survey: Survey, judged: JudgedFlag, flag: Int) -> FlagNote {
  claim explains_flag(result, judged, flag)

  (title, tone, buried) = match judged.verdict {
    :caught(trap) =>
      ("Good call", Tone.good, "{timing(judged.meter, trap)} {story_of(survey, trap)}")
    :late(trap) =>
      ("Right, but late", Tone.fair, "{timing(judged.meter, trap)} {story_of(survey, trap)}")
    :again(trap) => (
      "Already called",
      Tone.fair,
      "An earlier flag marks the same {survey.lines[trap.line].kind.label}. This one costs nothing.",
    )
    :fair_doubt => (
      "Fair doubt",
      Tone.fair,
      "The paint was good, but it was right to check. {cause_of_doubt(survey, judged.evidence)}",
    )
    :false_alarm => ("False alarm", Tone.poor, reassurance(survey, judged.evidence))
  }

  FlagNote {
    meter: judged.meter,
    flag,
    title,
    tone,
    evidence: judged.evidence,
    seen: clue_ahead(survey, judged) + seen_by(survey, judged),
    buried,
  }
}

// She may have seen the jolt and stepped back to the last good dot, where the readings can be calm.
// No other note looks past its flag.
fn clue_ahead(survey: Survey, judged: JudgedFlag) -> Text {
  :caught(trap) = judged.verdict else return ""
  if judged.meter + 1 != trap.from { return "" }
  jolt = describe(change_up_to(survey.readings, trap.from, 1))
  "{jolt} That was the clue, and you flagged the last good dot. "
}

fn seen_by(survey: Survey, judged: JudgedFlag) -> Text {
  recent = describe(judged.evidence, least_fall: judged.span.least_fall)
  recalled = jolts_to_recall(survey, judged)
  if recalled.is_empty() { return recent }
  "{recalled.map(jolt => describe(jolt)).join(" ")} That was the clue. {recent}"
}

// A flag's evidence compares just two readings. They don't show a jolt that she had walked well
// past, or one that was canceled out between them, as a leap in the current is by a sag. It's
// always the last 5 m that are searched, though the evidence may be only their last step.
fn jolts_to_recall(survey: Survey, judged: JudgedFlag) -> List<Change> {
  var found = List<Change>()
  if judged.verdict is :late(trap) { found.push(change_up_to(survey.readings, trap.from, 1)) }
  whole = change_up_to(survey.readings, judged.meter, look_back)
  for meter in whole.from + 1..=whole.to {
    step = change_up_to(survey.readings, meter, 1)
    if hides_jolt(whole, step) and step != judged.evidence { found.push(step) }
  }

  found
}

fn hides_jolt(whole: Change, step: Change) -> Bool {
  (step.current_fell(jolt_fall_percent) and not whole.current_fell(sag_percent))
    or (step.current_rose() and not whole.current_rose())
    or (step.depth_jumped() and not whole.depth_jumped())
}

// A fall of less than `least_fall` percent goes unmentioned.
fn describe(change: Change, least_fall: Int = sag_percent) -> Text {
  (before, after) = (change.before, change.after)
  var signs = List<Text>()
  if change.current_fell(least_fall) {
    signs.push("the current fell {percent_change(before.current, after.current)}%")
  }

  if change.current_rose() {
    signs.push("the current rose {percent_change(before.current, after.current)}%")
  }

  if change.depth_jumped() {
    signs.push("the depth jumped by {(after.depth - before.depth).abs()} cm")
  }

  told = if signs.is_empty() {
    "neither the current nor the depth changed sharply"
  } else {
    signs.join(" and ")
  }

  lure = if change.is_jolt() and after.signal > before.signal {
    ", while the signal grew stronger"
  } else {
    ""
  }

  if change.from == change.to {
    return "This was the first reading, with nothing to compare it to."
  }

  "From {change.from} to {change.to} m {told}{lure}."
}

fn percent_change(before: Int, after: Int) -> Text {
  (F64((after - before).abs()) * 100.0 / F64(before)).to_fixed(0)
}

fn timing(flag: Meter, trap: Trap) -> Text {
  if flag == trap.from { return "You stopped just where the signal strayed." }
  side = if flag < trap.from { "before" } else { "after" }
  "You stopped {(flag - trap.from).abs()} m {side} the signal strayed."
}

fn story_of(survey: Survey, trap: Trap) -> Text {
  line = survey.lines[trap.line]
  cause = match line.link {
    :joined(meter, share) =>
      "A joint at {meter} m passed {share}% of the cable's current to a {line.kind.label}."
    else => "A {line.kind.label} ran close beside the cable, and soaked up its current."
  }

  miss = (F64(widest_miss(survey, trap)) / 100.0).to_fixed(1)
  "{cause} The paint followed that from {trap.from} to {trap.to} m, and was up to {miss} m off."
}

// How far the paint gets from the cable, in centimeters.
pub fn widest_miss(survey: Survey, trap: Trap) -> Int {
  var widest = 0
  for meter in trap.from..=trap.to { widest = max(widest, survey.dot_gap(meter)) }

  widest
}

fn cause_of_doubt(survey: Survey, change: Change) -> Text {
  if trap_just_left(survey.traps(), change.to) is some(left) {
    return "The signal came back to the cable from a {survey.lines[left.line].kind.label} at {left.to + 1} m."
  }

  for meter in change.from + 1..=change.to {
    if survey.lines.first_where(line => share_taken(line, survey.lines[target], meter) > 0)
        is some(taker) {
      return "A {taker.kind.label} took some of the current, and the cable stayed the loudest."
    }
  }

  "The cable itself was changing depth."
}

fn reassurance(survey: Survey, change: Change) -> Text {
  (before, after) = (change.before, change.after)
  var text = "The paint was right over the cable."
  if (after.across - before.across).abs() >= 30 { text.add(" It bent because the cable does.") }
  looks_like_a_dive = after.signal < before.signal and after.depth - before.depth >= 8
  if looks_like_a_dive and faded_mostly_by_depth(survey, change) {
    text.add(" The signal faded because the cable was going deeper.")
  }

  text
}

// The signal also fades as the current leaks away, and as she leaves another line behind.
fn faded_mostly_by_depth(survey: Survey, change: Change) -> Bool {
  (earlier, later) = (survey.followed[change.from], survey.followed[change.to])
  fade = survey.sections[change.from].sum(line => loudness(line, earlier.spot.across))
    - survey.sections[change.to].sum(line => loudness(line, later.spot.across))
  if_level = Conductor { ..later, spot: earlier.spot }
  2 * (loudness(if_level, earlier.spot.across) - loudness(later, later.spot.across)) >= fade
}
