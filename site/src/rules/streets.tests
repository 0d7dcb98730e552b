import ./clues { are_unsettled_at, change_up_to }
import ./flag_notes { widest_miss }
import ./samples { surveyed }

fn traps_on(street: Street) -> List<Text> {
  surveyed(street)
    .traps()
    .map(trap => "{street.lines()[trap.line].kind.name} {trap.from}-{trap.to}")
}

expect traps_on(:marigold) == ["branch 27-60"]
expect traps_on(:peppermint) == ["gas 34-60"]
expect traps_on(:bluebell) == []
expect traps_on(:tangerine) == ["water 37-60"]
expect traps_on(:plum) == ["telecom 17-39"]
expect traps_on(:carnival) == ["branch 16-30", "water 45-60"]

test "every street is fair, and each trap leads the paint over a meter from the cable" {
  for street in Street.all {
    walked = surveyed(street)
    for trap in walked.traps() { expect widest_miss(walked, trap) > 100 }
  }
}

test "Marigold Lane's clue is in the current alone, and Carnival Street's last in the depth alone" {
  branch = change_up_to(surveyed(:marigold).readings, 27, 1)
  expect branch.current_fell(40) and not branch.depth_jumped()
  water = change_up_to(surveyed(:carnival).readings, 45, 1)
  expect water.depth_jumped() and not water.current_fell(10)
}

test "on Peppermint Row the wrong line has the stronger signal" {
  readings = surveyed(:peppermint).readings
  expect readings[..34].all(reading => reading.signal < readings[34].signal)
}

test "on Bluebell Walk the signal halves, but the readings are never unsettled" {
  readings = surveyed(:bluebell).readings
  expect readings[34].signal * 2 < readings[0].signal
  for meter in 0..=60 { expect not are_unsettled_at(readings, meter) }
}
