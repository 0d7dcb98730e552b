const usual = Reading { signal: 60, current: 10_000, depth: 80, across: 300 }

fn change_to(after: Reading) -> Change { change_up_to([usual, after], 1, 1) }

test "a jolt begins at a fall of 30%, a rise of 15% or a step of 25 cm" {
  by_current = [7_000, 7_001, 11_499, 11_500].map(current => Reading { ..usual, current })
  by_depth = [55, 56, 104, 105].map(depth => Reading { ..usual, depth })
  expect by_current.map(after => change_to(after).is_jolt()) == [true, false, false, true]
  expect by_depth.map(after => change_to(after).is_jolt()) == [true, false, false, true]
}

expect change_to(Reading { ..usual, current: 8_800 }).is_unsettled()
expect not change_to(Reading { ..usual, current: 8_801 }).is_unsettled()

test "a fall of 6% unsettles the readings at that step alone, and isn't a jolt" {
  readings = [10_000, 10_000, 9_400, 9_400].map(current => Reading { ..usual, current })
  expect [0, 1, 2, 3].map(meter => are_unsettled_at(readings, meter)) == [false, false, true, false]
  expect not jolts_at(readings, 2)
  expect not are_unsettled_at([usual, Reading { ..usual, current: 9_401 }], 1)
}

test "neither a weak signal nor a bend in the paint is a clue" {
  expect not change_to(Reading { ..usual, signal: 5, across: 500 }).is_unsettled()
}

expect not jolts_at([usual], 0)
