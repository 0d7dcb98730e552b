import ./gauges { Gauge }
import ./receiver { loudness }
import ./samples { each_street, straight, survey_with, surveyed }

expect [-5, 0, 5, 6, 234, 235, 236, 595, 596, 605].map(place_nearest)
  == [0, 0, 0, 1, 23, 23, 24, 59, 60, 60]

test "a sweep reads whichever line is loudest from each place" {
  curve = sweep_at(surveyed(:marigold), 40)
  expect [23, 49, 0].map(place => Gauge.all.map(gauge => gauge.figure(curve[place])).join(", "))
    == ["36, 41.3 mA, 80 cm", "28, 32.4 mA, 85 cm", "4, 41.3 mA, 80 cm"]
}

// Over the cable the signal is 90,000 / 80 / 15, and it's half of that 80 cm to either side.
test "a sweep has no wobble" {
  curve = sweep_at(survey_with([]), 0)
  expect curve.size == 61 and curve.all(at => at.current == 90_000 and at.depth == 80)
  expect [0, 22, 30, 38, 60].map(place => curve[place].signal) == [4, 37, 75, 37, 4]
}

// The branch lies 1 m from the cable, just as deep, and has half of the current from the start.
test "where another line is just as loud as the cable, a place reads the cable" {
  street = survey_with([straight(:branch, 400, 80, link: :joined(0, 50))])
  [cable, branch] = street.sections[20] else panic("there should be two lines")
  expect loudness(cable, 350) == loudness(branch, 350)
  expect line_read_at(street, 20, 35) == cable and line_read_at(street, 20, 36) == branch
}

test "a plastic drain changes no sweep" (across: Across, meter: Meter) {
  drained = survey_with([straight(:drain, across, 30)])
  expect sweep_at(drained, meter) == sweep_at(survey_with([]), meter)
}

test "every meter of every street can be swept" {
  set_time_limit(120s)
  walked = each_street()
  for meter in 0..=60 { expect sweep_at(walked, meter).all(at => at.current > 0) }
}
