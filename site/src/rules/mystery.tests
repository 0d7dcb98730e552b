import codec
import sha256 { Sha256 }
import ./clues { change_up_to }
import ./flag_notes { widest_miss }

expect mystery_street(7) == mystery_street(7) and mystery_street(7) != mystery_street(8)

test "every number gives a street whose traps matter, and whose clues last while a flag is in time" {
  set_time_limit(120s)
  var by_traps = [0, 0, 0]
  for number in 1..=mystery_count {
    walked = mystery_street(number)
    by_traps[walked.traps().size] += 1
    for trap in walked.traps() {
      expect widest_miss(walked, trap) > 100
      for flag in trap.from..=trap.from + 4 {
        expect change_up_to(walked.readings, flag, 5).is_unsettled()
      }
    }
  }

  // She can't count on any one number of traps.
  expect by_traps.all(count => count > 80)
}

// A trainer may have noted a number down, so it has to give the same street in a later version too.
// These pin down what the numbers give today. If they fail, the cause may be an edit to the
// generator, the model or the test of fairness.
fn plan_of(survey: Survey) -> List<Text> {
  survey.lines.map(line => {
    link = match line.link {
      :insulated => "insulated"
      :joined(meter, share) => "{share}% at {meter} m"
      :bare(share) => "{share}% a meter"
    }

    route = line.route.map(point => "{point.meter}/{point.spot.across}/{point.spot.depth}")
    "{line.kind.name}, {link}: {route.join(" ")}"
  })
}

fn log_of(survey: Survey) -> List<Text> {
  survey.readings.map(at => "{at.signal} {at.current} {at.depth} {at.across}")
}

fn digest_of_every_street(describe: fn(Survey) -> List<Text>) -> Text {
  var hash = Sha256()
  for number in 1..=999 {
    hash.add("{number}: {describe(mystery_street(number)).join("; ")}\n")
  }

  codec.hex(hash.digest()[..8])
}

expect plan_of(mystery_street(6)) == [
  "cable, insulated: 0/300/74 6/380/74 15/380/74 24/222/74 50/222/95 60/380/95",
  "gas, 65% at 15 m: 0/555/37 8/555/37 15/395/37 35/395/37",
  "water, 12% a meter: 0/45/136 36/45/136 43/207/136 60/207/136",
]

expect plan_of(mystery_street(999)) == [
  "cable, insulated: 0/300/77 9/394/77 18/394/77 27/207/77 48/207/93 60/394/93",
  "branch, 54% at 48 m: 48/207/93 60/207/93",
]

test "every number gives the layout that it always has" {
  expect digest_of_every_street(plan_of) == "3ef6cfceeabc39ac"
}

test "every number gives the readings that it always has" {
  expect digest_of_every_street(log_of) == "4baf2f7617f233fc"
}
