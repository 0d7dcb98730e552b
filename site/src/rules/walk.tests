import ./samples { survey_with, tap }

const start = Walk(survey_with([tap(:gas, 20, 30, 40, 50)]))

test "rewinding takes back the paint, and keeps the flags" {
  walk = arrive(start, [:go_to(40), :plant_flag, :go_to(12), :plant_flag, :plant_flag], 5)
  expect walk.sight().readings.size == 6 and walk.flags == [12, 40]
}

test "a moment is the same however it's reached" (steps: List<Step>, meter: Meter) {
  expect arrive(start, steps, meter).sight().readings == arrive(start, [], meter).sight().readings
}

test "up to its trap, a street can't be told from a trouble-free one" {
  clear = Walk(survey_with([]))
  expect arrive(start, [], 19).sight() == arrive(clear, [], 19).sight()
  expect arrive(start, [], 20).sight() != arrive(clear, [], 20).sight()
}

test "the street opens only at the end" {
  expect arrive(start, [:go_to(59), :peel_back], 60).answer() is none
  expect arrive(start, [:go_to(99), :peel_back], 0).answer() is not none
}

test "the reveal fixes the flags, until she starts over" {
  var walk = arrive(start, [:plant_flag, :go_to(60), :peel_back, :plant_flag, :pull_flag(0)], 9)
  expect walk.flags == [0]
  walk.start_over()
  expect walk == start
}

const three_sweeps: List<Step> = [
  :go_to(50), :sweep, :peg(11), :sweep, :go_to(17), :sweep, :go_to(55), :sweep,
]

test "a walk has three sweeps, and asking again at a swept meter is free" {
  walk = arrive(start, three_sweeps + [:go_to(30), :sweep, :peg(5)], 30)
  expect walk.sweeps == [Sweep { meter: 17 }, Sweep { meter: 50, peg: 11 }, Sweep { meter: 55 }]
  expect walk.sight().sweeps_left() == 0 and walk.sight().curve is none
  expect not walk.can_sweep() and arrive(walk, [], 50).can_sweep()
}

test "the pointer starts on her peg, wherever she has moved it, or else by the dot" {
  walk = arrive(start, three_sweeps, 50)
  expect walk.sight().pointer_start() == 11
  expect arrive(walk, [:peg(0)], 50).sight().pointer_start() == 0
  expect arrive(walk, [:pull_peg], 50).sight().pointer_start() == 30
  expect arrive(walk, [:go_to(55), :peg(7), :pull_peg], 50).sweeps == walk.sweeps
}

test "the reveal fixes the sweeps and their pegs, until she starts over" {
  var walk = arrive(start, [:sweep, :peg(4), :go_to(60), :peel_back, :sweep], 0)
  walk.apply(each(Step.pull_peg, Step.peg(9)))
  expect walk.sweeps == [Sweep { meter: 0, peg: 4 }] and walk.sight().curve is not none
  walk.start_over()
  expect walk == start
}

test "Undo takes back one change at a time, and leaves her where she is" {
  var walk = arrive(start, [:plant_flag, :sweep, :peg(4), :peg(9), :pull_flag(0), :pull_peg], 33)
  retraced: List<(List<Meter>, Place?)> = [
    ([], 9),
    ([0], 9),
    ([0], 4),
    ([0], none),
    ([0], none),
    ([], none),
  ]
  for (flags, peg) in retraced {
    expect walk.can_undo()
    walk.apply(:undo)
    expect walk.flags == flags and walk.sweeps == [Sweep { meter: 0, peg }] and walk.position == 33
  }

  expect not walk.can_undo() and arrive(walk, [:undo], 33) == walk
}

test "a press that changed nothing isn't remembered" {
  walk = arrive(start, [:sweep, :go_to(9), :sweep, :peg(4), :plant_flag], 9)
  idle: List<Step> = [
    :plant_flag, :pull_flag(8), :sweep, :peg(4), :peel_back, :go_to(0), :pull_peg, :go_to(5),
    :peg(7), :pull_peg,
  ]
  expect arrive(walk, idle, 9) == walk
}

test "Undo gives back no sweep, and each new one takes a press in its turn" {
  var walk = arrive(start, [Step.plant_flag] + three_sweeps, 30)
  for is_sweep in [true, true, false, true, false] {
    expect walk.is_sweeps_turn() == is_sweep and walk.flags == [0]
    walk.apply(:undo)
  }

  walk.apply(:sweep)
  expect walk.sweeps == [Sweep { meter: 17 }, Sweep { meter: 50 }, Sweep { meter: 55 }]
  expect walk.flags == [] and walk.sight().curve is none and not walk.can_undo()
}

test "there's nothing to undo after the reveal, or once she starts over" {
  var walk = arrive(start, [:plant_flag, :sweep, :peg(4), :go_to(60), :peel_back], 0)
  expect not walk.can_undo() and arrive(walk, [:undo], 0) == walk
  walk.start_over()
  expect not walk.can_undo()
}
