import ./layout { Kind, Line, waypoint }
import ./samples { straight, survey_with, surveyed }

const marigold = surveyed(:marigold)

fn kind_named(verdict: PegVerdict) -> Kind? {
  if verdict is :wrong_line(line) { line.kind } else { none }
}

// The cable is 240 cm from the houses at 10 m, and 490 cm at 40 m.
expect judge_peg(marigold, 10, each(19, 24, 29)) == :confirmed
expect judge_peg(marigold, 10, each(18, 30)) == :wide
expect judge_peg(marigold, 31, 31) == :too_close
expect judge_peg(marigold, 40, each(44, 54)) == :found
expect judge_peg(marigold, 40, each(43, 55)) == :wide
expect kind_named(judge_peg(marigold, 50, 22)) == :branch

test "a peg that's on both the cable and another line counts as on the cable" {
  expect judge_peg(marigold, 27, 24) == :too_close
}

test "a plastic drain is no wrong line" { expect judge_peg(surveyed(:bluebell), 10, 54) == :wide }

// The dot at 40 m wobbles 1 cm toward the curb.
test "a dot that's just 100 cm from the cable is too close to tell" {
  (across, gap, verdict) = each((399, 100, PegVerdict.too_close), (400, 101, PegVerdict.found))
  street = survey_with([
    Line {
      kind: :gas,
      link: :joined(20, 50),
      route: [waypoint(20, 310, 40), waypoint(30, across, 40), waypoint(60, across, 40)],
    },
  ])
  expect street.dot_gap(40) == gap and judge_peg(street, 40, 30) == verdict
}

test "a wrong line is the loudest within reach, and not the nearest or the loudest of all" {
  street = survey_with([
    straight(:water, 400, 80, link: :joined(5, 2)),
    straight(:gas, 450, 80, link: :joined(10, 10)),
  ])
  expect kind_named(judge_peg(street, 20, 40)) == :gas
  expect kind_named(judge_peg(street, 20, 39)) == :water

  // Neither has any current yet.
  expect judge_peg(street, 4, 40) == :wide
}
