import ./layout { Line, waypoint }
import ./samples { plain_cable, survey_with, tap }

expect survey_with([]).traps() == []

test "a trap lasts until the wrong line ends" {
  survey = survey_with([tap(:gas, 20, 30, 40, 50)])
  expect survey.traps() == [Trap { from: 20, to: 30, line: 1 }]
  expect [19, 20, 30, 31].map(meter => (survey.readings[meter].depth + 5) / 10) == [8, 4, 4, 8]
}

test "passing from one wrong line to another is a second trap" {
  survey = survey_with([tap(:gas, 20, 30, 40, 50), tap(:branch, 31, 60, 80, 70)])
  expect survey.traps() == [Trap { from: 20, to: 30, line: 1 }, Trap { from: 31, to: 60, line: 2 }]
}

test "a small service is no trap" {
  expect survey_with([tap(:service, 20, 24, 80, 15)]).traps() == []
}

test "a trap that would leave no clue is refused" {
  expect Survey.of_layout([plain_cable, tap(:branch, 20, 60, 80, 95)]) is none
}

test "a clue that would have no trap is refused" {
  stepped = Line {
    kind: :cable,
    route: [waypoint(0, 300, 60), waypoint(1, 300, 120), waypoint(60, 300, 120)],
  }

  expect Survey.of_layout([stepped]) is none
}

test "a walk that would start on the wrong line, or run out of lines, is refused" {
  expect Survey.of_layout([plain_cable, tap(:gas, 0, 60, 40, 90)]) is none
  expect Survey.of_layout([tap(:cable, 0, 59, 80, 0)]) is none
}

test "a cable that stops short is refused, though there's another line to follow" {
  short = Line { kind: :cable, route: [waypoint(0, 300, 80), waypoint(59, 300, 80)] }
  expect Survey.of_layout([plain_cable, tap(:gas, 20, 60, 40, 50)]) is not none
  expect Survey.of_layout([short, tap(:gas, 20, 60, 40, 50)]) is none
}

test "the traps cover just the paint that's off the cable" (others: List<Line>) {
  survey = Survey.of_layout([plain_cable, tap(:gas, 20, 30, 40, 50)] + others) else return
  traps = survey.traps()
  for meter, followed in survey.followed {
    expect traps.count(trap => trap.covers(meter)) == (if followed.line == target { 0 } else { 1 })
  }
}
