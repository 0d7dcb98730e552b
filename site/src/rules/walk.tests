import ./samples { survey_with, tap }

const start = Walk(survey_with([tap(:gas, 20, 30, 40, 50)]))

test "rewinding takes back the paint, and keeps the flags" {
  walk = arrive(start, [:go_to(40), :plant_flag, :go_to(12), :plant_flag, :plant_flag], 5)
  expect walk.sight().readings.size == 6 and walk.flags == [12, 40]
}

test "a moment is the same however it's reached" (steps: List<Step>, meter: Meter) {
  expect arrive(start, steps, meter).sight().readings == arrive(start, [], meter).sight().readings
}

test "up to its trap, a street can't be told from a trouble-free one" {
  clear = Walk(survey_with([]))
  expect arrive(start, [], 19).sight() == arrive(clear, [], 19).sight()
  expect arrive(start, [], 20).sight() != arrive(clear, [], 20).sight()
}

test "the street opens only at the end" {
  expect arrive(start, [:go_to(59), :peel_back], 60).answer() is none
  expect arrive(start, [:go_to(99), :peel_back], 0).answer() is not none
}

test "the reveal fixes the flags, until she starts over" {
  var walk = arrive(start, [:plant_flag, :go_to(60), :peel_back, :plant_flag, :pull_flag(0)], 9)
  expect walk.flags == [0]
  walk.start_over()
  expect walk == start
}
