import ./samples { each_street }

const pipe = Line { kind: :gas, route: [waypoint(10, 100, 120), waypoint(14, 420, 56)] }

expect pipe.spot_at(9) is none and pipe.spot_at(15) is none
expect pipe.spot_at(10) == Spot { across: 100, depth: 120 }
expect pipe.spot_at(14) == Spot { across: 420, depth: 56 }

// A quarter of the way along, the curve has covered 5/32 of the change.
expect pipe.spot_at(11) == Spot { across: 150, depth: 110 }
expect pipe.spot_at(12) == Spot { across: 260, depth: 88 }

test "a line stays within its waypoints, in whatever order they come" (line: Line, meter: Meter) {
  spot = line.spot_at(meter) else return
  expect line.route.any(point => point.spot.depth <= spot.depth)
  expect line.route.any(point => point.spot.depth >= spot.depth)
}

test "on every street, each line's waypoints go down the street" {
  for line in each_street().lines {
    for at in 1..line.route.size { expect line.route[at - 1].meter < line.route[at].meter }
  }
}
