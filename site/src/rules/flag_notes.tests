import ./layout { Line, waypoint }
import ./flag_verdicts { report_on }
import ./mystery { mystery_street }
import ./receiver { Reading }
import ./samples { each_crowded_street, each_street, survey_with, surveyed, tap }
import ./streets { Street }

const usual = Reading { signal: 60, current: 50_000, depth: 80, across: 300 }

fn said(after: Reading) -> Text { describe(Change { from: 3, to: 8, before: usual, after }) }

expect said(Reading { ..usual, current: 30_000 }) == "From 3 to 8 m the current fell 40%."

expect said(Reading { ..usual, current: 75_000, depth: 40, signal: 90 })
  == "From 3 to 8 m the current rose 50% and the depth jumped by 40 cm, while the signal grew stronger."

expect said(Reading { ..usual, depth: 95 })
  == "From 3 to 8 m neither the current nor the depth changed sharply."

fn note_at(street: Street, flag: Meter) -> FlagNote { note_for(surveyed(street), flag) }

fn note_for(walked: Survey, flag: Meter) -> FlagNote {
  flag_notes_on(walked, report_on(walked, [flag])).first_where(note => note.flag == 1)
    else panic("the flag has no note")
}

expect note_at(:marigold, 0).seen.starts_with("This was the first reading")
expect note_at(:marigold, 50).seen.starts_with("From 26 to 27 m the current fell 4")

expect note_at(:tangerine, 33).buried
  .starts_with("You stopped 4 m before the signal strayed. A water main ran close")

expect note_at(:peppermint, 15).buried.contains("A house service took some of the current")
expect note_at(:plum, 44).buried.ends_with("came back to the cable from a phone cable at 40 m.")
expect note_at(:bluebell, 25).buried.contains("It bent because the cable does. The signal faded")
expect note_at(:bluebell, 5).buried == "The paint was right over the cable."

// The signal falls by 7 as she leaves a house service behind, and under 2 of that is from depth.
expect note_at(:plum, 54).buried
  == "The paint was right over the cable. It bent because the cable does."

test "a flag within four meters of a trap's start is always told its clue" {
  for street in Street.all {
    for trap in surveyed(street).traps() {
      for flag in trap.from..=trap.from + 4 {
        expect not note_at(street, flag).seen.contains("neither")
      }
    }
  }
}

// The dial goes from 29.8 to 47.2 mA on the first street, and from 25.6 to 34.4 on the second.
test "a flag where the current leaps after a sag is told of the leap" {
  expect note_at(:tangerine, 37).seen.starts_with("From 36 to 37 m the current rose 58%")
  expect note_for(mystery_street(12), 46).seen.starts_with("From 45 to 46 m the current rose 34%")
}

expect note_for(mystery_street(10), 7).seen == "From 6 to 7 m the current fell 9%."

test "a small step that leads to no trap is a fair doubt, and is put down to what took the current" {
  street = survey_with([tap(:service, 20, 30, 80, 8)])
  note = note_for(street, 20)
  expect note.title == "Fair doubt" and note.seen.starts_with("From 19 to 20 m the current fell")
  expect note.buried.contains("A house service took some of the current")
  expect note_for(street, 21).title == "False alarm"
}

// The current leaps at the return and falls back at the branch, so the 5 m as a whole look calm.
test "a note that tells of one step still recalls an earlier jolt, and tells of neither twice" {
  street = survey_with([tap(:gas, 20, 30, 60, 45), tap(:branch, 33, 60, 50, 85)])
  expect note_for(street, 33).seen
    == "From 30 to 31 m the current rose 21%. That was the clue. From 32 to 33 m the current fell 14% "
      + "and the depth jumped by 29 cm, while the signal grew stronger."
}

test "a steep dive is a fair doubt, and is put down to the cable itself" {
  diving = Line {
    kind: :cable,
    route: [
      waypoint(0, 300, 60), waypoint(20, 300, 60), waypoint(26, 300, 120), waypoint(60, 300, 120),
    ],
  }

  survey = Survey.of_layout([diving]) else panic("the sample is unfair")
  note = flag_notes_on(survey, report_on(survey, [25]))[0]
  expect note.title == "Fair doubt"
    and note.buried.ends_with("The cable itself was changing depth.")
}

const words_for_good_paint = [
  "The paint was good",
  "The paint was right",
  "before the signal strayed",
]

// The current has just fallen 6%, though the last 5 m as a whole were calm.
fn only_the_step_shows(survey: Survey, flag: Meter) -> Bool {
  (earlier, now) = (survey.readings[max(flag - 5, 0)], survey.readings[flag])
  now.current * 100 <= survey.readings[flag - 1].current * 94
    and earlier.current * 88 < now.current * 100 < earlier.current * 115
    and (now.depth - earlier.depth).abs() < 25
}

test "on every street, a flag's words agree with its figures and with what was buried" {
  set_time_limit(120s)
  survey = each(some(each_street()), each_crowded_street()) else return
  for flag in 1..=60 {
    note = note_for(survey, flag)
    (from, percent_left) = if only_the_step_shows(survey, flag) {
      (flag - 1, 94)
    } else {
      (max(flag - 5, 0), 88)
    }

    (before, after) = (survey.readings[from], survey.readings[flag])
    expect (note.evidence.before, note.evidence.after) == (before, after)
    (_, some(told)) =
      note.seen.cut_text("From {from} to {flag} m ") else panic("the note is about other meters")
    expect not told.contains("From")
    expect told.contains("the current fell")
      == (after.current * 100 <= before.current * percent_left)
    expect told.contains("the current rose") == (after.current * 100 >= before.current * 115)
    expect told.contains("the depth jumped") == ((after.depth - before.depth).abs() >= 25)
    if told.contains("grew stronger") { expect after.signal > before.signal }

    followed = survey.followed[flag]
    says_good_paint = words_for_good_paint.any(words => note.buried.contains(words))
    expect says_good_paint == (followed.line == target)
    expect says_good_paint or note.buried.contains(followed.kind.label)
  }
}

// A sentence that compares the readings at two meters.
data Comparison { from: Int, to: Int, text: Text }

fn comparisons_in(seen: Str) -> List<Comparison> {
  seen.split('.').list().filter_map(sentence => {
    ["From", from, "to", to, ..] = sentence.words().list() else return none
    Comparison { from: try from.to_int(), to: try to.to_int(), text: sentence }
  })
}

// Whether one of a note's sentences has these words, and is about meters that include this step.
fn tells_of(note: FlagNote, step: Meter, words: Str) -> Bool {
  comparisons_in(note.seen)
    .any(told => told.from < step <= told.to <= note.meter and told.text.contains(words))
}

test "on every street, a flag is told of each sharp step in the 5 m that led up to it" {
  set_time_limit(120s)
  survey = each(some(each_street()), each_crowded_street()) else return
  for flag in 1..=60 {
    note = note_for(survey, flag)
    for step in max(flag - 4, 1)..=flag {
      (before, after) = (survey.readings[step - 1], survey.readings[step])
      if after.current * 100 <= before.current * 70 { expect tells_of(note, step, "current fell") }
      if after.current * 100 >= before.current * 115 { expect tells_of(note, step, "current rose") }
      if (after.depth - before.depth).abs() >= 25 { expect tells_of(note, step, "depth jumped") }
    }
  }
}

// It gives the true size of a change that's too large to be the soil's or the receiver's wobble.
fn is_real_change(told: Comparison, survey: Survey) -> Bool {
  (before, after) = (survey.readings[told.from], survey.readings[told.to])
  rise = F64(after.current - before.current) * 100.0 / F64(before.current)
  jump = (after.depth - before.depth).abs()
  (rise <= -6.0 and told.text.contains("the current fell {(-rise).to_fixed(0)}%"))
    or (rise >= 15.0 and told.text.contains("the current rose {rise.to_fixed(0)}%"))
    or (jump >= 25 and told.text.contains("the depth jumped by {jump} cm"))
}

test "on every street, each good call is told of a real change in the current or the depth" {
  set_time_limit(120s)
  survey = each(some(each_street()), each_crowded_street()) else return
  for flag in 0..=60 {
    note = note_for(survey, flag)
    if note.title != "Good call" { continue }
    expect comparisons_in(note.seen).any(told => is_real_change(told, survey))
  }
}

test "on every street, only a good call on a last good dot is told of what came after it" {
  set_time_limit(120s)
  survey = each(some(each_street()), each_crowded_street()) else return
  misses = flag_notes_on(survey, report_on(survey, []))
  everywhere = List<Meter>.filled_by(61, meter => meter)

  // Each flag is tried alone, and then among the rest, where its trap may be called already.
  alone = everywhere.map(flag => note_for(survey, flag))
  for note in alone + flag_notes_on(survey, report_on(survey, everywhere)) {
    opening = match misses.first_where(miss => miss.meter == note.meter + 1) {
      some(miss) if note.title == "Good call" and survey.followed[note.meter].line == target =>
        "{miss.seen} That was the clue, and you flagged the last good dot. "
      else => ""
    }

    expect note.seen.starts_with(opening)
    rest = note.seen[opening.size..]
    expect comparisons_in(rest).all(told => told.to <= note.meter)
    expect not rest.contains("last good dot")
  }
}

test "on every street, a fade is put down to depth just when depth was most of its cause" {
  set_time_limit(120s)
  survey = each_street()
  for flag in 1..=60 {
    note = note_for(survey, flag)
    if note.title != "False alarm" { continue }
    (before, after) = (note.evidence.before, note.evidence.after)
    (earlier, later) = (survey.followed[note.evidence.from], survey.followed[flag])

    // Right over a line, its signal is current / depth / 15. The dial rounds off up to one mark.
    by_depth =
      F64(later.current) / 15.0 * (1.0 / F64(earlier.spot.depth) - 1.0 / F64(later.spot.depth))
    fade = F64(before.signal - after.signal)
    if note.buried.contains("going deeper") {
      expect fade > 0.0 and by_depth * 2.0 >= fade - 1.0
    } else if fade > 0.0 and after.depth - before.depth >= 8 {
      expect by_depth * 2.0 <= fade + 1.0
    }
  }
}
