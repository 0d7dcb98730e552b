import ./mystery { mystery_count, mystery_street }
import ./samples { each_street, surveyed }
import ./streets { Street }
import ./sweep { read_place }

const carnival = surveyed(:carnival)

fn outcomes(survey: Survey, sweeps: [Sweep]) -> List<Outcome> {
  survey.traps().map(trap => outcome_of(survey, sweeps, trap))
}

expect tally_of(surveyed(:bluebell), [Sweep { meter: 34, peg: 44 }])
  == Tally { found: 0, findable: 0 }

test "only a Found it finds a trap" {
  marigold = surveyed(:marigold)
  tried = [Sweep { meter: 31, peg: 31 }, Sweep { meter: 40 }, Sweep { meter: 50, peg: 22 }]
  expect outcomes(marigold, tried) == [:not_found(meter: 32, place: 35)]
  expect outcomes(marigold, [Sweep { meter: 40, peg: 44 }]) == [:found]
}

test "two pegs in one trap count once" {
  sweeps = [Sweep { meter: 23, peg: 39 }, Sweep { meter: 24, peg: 38 }]
  expect tally_of(carnival, sweeps) == Tally { found: 1, findable: 1 }
}

test "a Found it in a drowned trap counts neither for that trap nor for another" {
  expect judge_peg(carnival, 55, 11) == :found
  expect tally_of(carnival, [Sweep { meter: 55, peg: 11 }]) == Tally { found: 0, findable: 1 }
}

fn drowned_traps(survey: Survey) -> List<Meter> {
  survey.traps().filter(trap => outcome_of(survey, [], trap) is :drowned_out).map(trap => trap.from)
}

test "only four traps aren't findable" {
  var drowned = List<(Text, Meter)>()
  for street in Street.all {
    for from in drowned_traps(surveyed(street)) { drowned.push((street.title, from)) }
  }

  for number in 1..=mystery_count {
    for from in drowned_traps(mystery_street(number)) { drowned.push(("No. {number}", from)) }
  }

  expect drowned == [("Carnival Street", 45), ("No. 6", 48), ("No. 13", 46), ("No. 51", 43)]
}

test "where she's told to sweep, some place that would count reads the cable's own figures" {
  street = each_street()
  for outcome in outcomes(street, []) {
    :not_found(meter, _) = outcome else continue
    cable = street.cable_at(meter)
    expect List.filled_by(61, place => place).any(place => {
      reading = read_place(street, meter, place)
      judge_peg(street, meter, place) is :found
        and (reading.current, reading.depth) == (cable.current, cable.spot.depth)
    })
  }
}

test "in a trap that's drowned out, no place that would be a Found it reads the cable's figures" {
  street = each_street()
  for trap in street.traps() {
    if outcome_of(street, [], trap) is not :drowned_out { continue }
    for meter in trap.from..=trap.to {
      cable = street.cable_at(meter)
      for place in 0..=60 {
        reading = read_place(street, meter, place)
        expect judge_peg(street, meter, place) is not :found
          or (reading.current, reading.depth) != (cable.current, cable.spot.depth)
      }
    }
  }
}
