import ./layout { Spot }

const cable = Conductor {
  line: 0,
  kind: :cable,
  spot: Spot { across: 300, depth: 100 },
  current: 45_000,
}

const gas = Conductor {
  line: 1,
  kind: :gas,
  spot: Spot { across: 330, depth: 40 },
  current: 30_000,
}

expect loudness(cable, 300) == 450 and loudness(cable, 400) == 225
expect signal_at([cable], 300) == 30

// The two fields add up to 450 + 480.
expect signal_at([cable, gas], 300) == 62
expect signal_at([gas, gas, gas], 330) == 100

test "a shallow pipe can be louder than a cable that has more current" {
  expect loudest([cable, gas], 300) == gas
  expect loudest([cable, gas], 280) == cable
}

test "a reading is of the line that's followed, but the signal is of them all" (meter: Meter) {
  reading = read_over(gas, [cable, gas], meter)
  expect 29_700 <= reading.current <= 30_300
  expect 38 <= reading.depth <= 42 and 325 <= reading.across <= 335
  expect reading.signal == 77
}
