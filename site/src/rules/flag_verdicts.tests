import ./flag_notes { flag_notes_on }
import ./layout { Line, target, waypoint }
import ./mystery { mystery_street }
import ./samples { each_crowded_street, each_street, survey_with, surveyed, tap }
import ./streets { Street }

fn verdicts(street: Street, flags: [Meter]) -> List<FlagVerdict> {
  report_on(surveyed(street), flags).judged_flags.map(judged => judged.verdict)
}

fn stars(street: Street, flags: [Meter]) -> Int { report_on(surveyed(street), flags).stars() }

test "a flag is in time from the last good dot to four meters into the trap" {
  trap = Trap { from: 27, to: 60, line: 1 }
  expect verdicts(:marigold, [25]) == [:false_alarm]
  expect verdicts(:marigold, [26]) == [:caught(trap)]
  expect verdicts(:marigold, [31]) == [:caught(trap)]
  expect verdicts(:marigold, [32]) == [:late(trap)]
  expect verdicts(:marigold, [0, 27, 28, 60])
    == [:false_alarm, :caught(trap), :again(trap), :again(trap)]
}

test "a flag in the sag that leads up to a trap catches it" {
  trap = Trap { from: 37, to: 60, line: 1 }
  expect verdicts(:tangerine, [25, 29]) == [:false_alarm, :caught(trap)]
  expect verdicts(:tangerine, [26, 29]) == [:caught(trap), :again(trap)]
  expect verdicts(:tangerine, [27]) == [:caught(trap)] and stars(:tangerine, [27]) == 3
}

test "a service, or the signal's return to the cable, is a fair doubt for five meters" {
  expect verdicts(:peppermint, [13, 14, 18, 19])
    == [:false_alarm, :fair_doubt, :fair_doubt, :false_alarm]
  expect verdicts(:plum, [40, 44, 45]) == [:fair_doubt, :fair_doubt, :false_alarm]
}

// The verdicts, the meters where the missed traps begin, and the stars.
fn outcome(survey: Survey, flags: [Meter]) -> (List<FlagVerdict>, List<Meter>, Int) {
  report = report_on(survey, flags)
  (
    report.judged_flags.map(judged => judged.verdict),
    report.missed().map(trap => trap.from),
    report.stars(),
  )
}

test "a flag on the first step of a sag catches its trap" {
  street = mystery_street(10)
  [first, second] = street.traps() else panic("there should be two traps")
  expect outcome(street, [7, 16, 49]) == ([:caught(first), :again(first), :caught(second)], [], 3)
}

test "a flag on the meter before a sag is a false alarm" {
  expect outcome(surveyed(:tangerine), [25, 37])
    == ([:false_alarm, :caught(Trap { from: 37, to: 60, line: 1 })], [], 2)
}

test "a flag on the signal's return doesn't catch the next trap, though the readings never settle" {
  street = mystery_street(6)
  (gas, water) = (Trap { from: 15, to: 35, line: 1 }, Trap { from: 48, to: 60, line: 2 })
  expect outcome(street, [15, 36]) == ([:caught(gas), :fair_doubt], [48], 1)
  expect outcome(street, [15, 36, 48]) == ([:caught(gas), :fair_doubt, :caught(water)], [], 3)
  expect outcome(street, [15, 40]) == ([:caught(gas), :fair_doubt], [48], 1)
  expect outcome(street, [15, 41]) == ([:caught(gas), :caught(water)], [], 3)
  expect outcome(mystery_street(63), [21, 33])
    == ([:caught(Trap { from: 21, to: 32, line: 1 }), :fair_doubt], [45], 1)
}

test "just after a return, only a flag on the next trap or its last good dot catches it" {
  street = survey_with([tap(:gas, 20, 30, 40, 50), tap(:branch, 34, 60, 80, 60)])
  next = Trap { from: 34, to: 60, line: 2 }
  expect outcome(street, [31, 32, 33]).0 == [:fair_doubt, :fair_doubt, :caught(next)]
  expect outcome(street, [34, 35]).0 == [:caught(next), :again(next)]
}

test "a flag just after a return is a fair doubt even if its readings are calm" {
  // Each line has half of the current, so the cable at 31 m reads as the gas main did at 26 m.
  gas = Line {
    kind: :gas,
    link: :joined(20, 50),
    route: [waypoint(20, 310, 70), waypoint(26, 310, 70), waypoint(30, 310, 40)],
  }

  judged = report_on(survey_with([gas]), [31]).judged_flags[0]
  expect not judged.evidence.is_unsettled() and judged.verdict == :fair_doubt
}

test "a flag on a house service doesn't catch a branch that begins 5 m further on" {
  street = survey_with([tap(:service, 20, 24, 80, 15), tap(:branch, 25, 60, 80, 60)])
  expect outcome(street, [20]) == ([:fair_doubt], [25], 0)
  expect outcome(street, [23, 24]).0 == [:fair_doubt, :caught(Trap { from: 25, to: 60, line: 2 })]
}

test "a trap without a flag is missed" {
  expect report_on(surveyed(:carnival), [25]).missed() == [Trap { from: 45, to: 60, line: 3 }]
}

test "stars" {
  expect stars(:carnival, [7, 16, 45]) == 3
  expect stars(:carnival, [16, 55]) == 2 and stars(:carnival, [2, 16, 45]) == 2
  expect stars(:carnival, [16]) == 1 and stars(:carnival, [2, 3, 16, 45]) == 1
  expect stars(:carnival, []) == 0
  expect stars(:bluebell, []) == 3 and stars(:bluebell, [9]) == 2 and stars(:bluebell, [9, 30]) == 0
}

test "every trap's flag is in time from its last good dot to four meters in, and counts once" {
  survey = each_street()
  for trap in survey.traps() {
    for flag in [trap.from - 1, trap.from + 4] {
      expect outcome(survey, [flag]).0 == [:caught(trap)]
    }

    for flag in [trap.from + 5, trap.to] { expect outcome(survey, [flag]).0 == [:late(trap)] }
    expect outcome(survey, [trap.from - 1, trap.from]).0 == [:caught(trap), :again(trap)]
    expect outcome(survey, [trap.from + 5, trap.to]).0 == [:late(trap), :again(trap)]
  }
}

test "flagging each jolt always earns three stars, and flagging everything never earns two" {
  survey = each_street()
  everywhere = List<Meter>.filled_by(61, meter => meter)
  jolts = everywhere.filter(meter => clues.jolts_at(survey.readings, meter))
  expect report_on(survey, jolts).stars() == 3
  expect report_on(survey, everywhere).stars() < 2
}

test "a flag before the last good dot never catches a trap whose line has no current yet" {
  survey = each(some(each_street()), each_crowded_street()) else return
  for flag in 0..=60 {
    trap = report_on(survey, [flag]).judged_flags[0].verdict.trap() else continue
    if flag < trap.from - 1 {
      expect survey.sections[flag].any(found => found.line == trap.line and found.current > 0)
    }
  }
}

test "a flag on a return, or in the four meters after it, is told where the signal came back from" {
  survey = each_street()
  for back in 1..=60 {
    left = survey.followed[back - 1]
    if left.line == target or survey.followed[back].line != target { continue }
    told = "The signal came back to the cable from a {left.kind.label} at {back} m."
    for flag in back..=back + 4 {
      notes = flag_notes_on(survey, report_on(survey, [flag]))
      expect notes.any(note => note.title == "Fair doubt" and note.buried.ends_with(told))
    }
  }
}
