// What lies under a street. Distances along it are in meters, and all others in centimeters.

// Every street is the same size, so that its size says nothing about what's under it.
pub const street_length = 60
pub const pavement_width = 600

pub type Meter = Int where 0 <= it <= street_length
pub type Across = Int where 0 <= it <= pavement_width
pub type Depth = Int where 30 <= it <= 150
pub type Percent = Int where 0 <= it <= 100

// A place in a slice across the street. `across` is measured from the house fronts.
pub data Spot { across: Across, depth: Depth }
pub data Waypoint { meter: Meter, spot: Spot }

pub table Kind | label: Str {
  cable        | "target cable"
  branch       | "branch cable"
  service      | "house service"
  gas          | "gas main"
  water        | "water main"
  telecom      | "phone cable"
  drain        | "plastic drain"
}

// How a line takes current from the target cable. One that's `joined` to it takes a share at the
// joint, and a `bare` one takes a share at each meter where the two run close together.
pub type Link = insulated | joined(meter: Meter, share: Percent) | bare(share: Percent)

pub data Line { kind: Kind, route: List<Waypoint>, link: Link = :insulated }

// A line is known by its place in the layout, and the target cable comes first.
pub type Layout = List<Line> where it.size >= 1
pub const target = 0

pub fn waypoint(meter: Meter, across: Across, depth: Depth) -> Waypoint {
  Waypoint { meter, spot: Spot { across, depth } }
}

// This is none before the line begins and after it ends.
pub fn Line.spot_at(self, meter: Meter) -> Spot? {
  claim never panics
  claim (result is none)
    == (@route.all(point => point.meter > meter) or @route.all(point => point.meter < meter))

  // The line passes through its waypoints, if they go down the street.
  claim if is_in_order(@route) {
    every point in @route { point.meter != meter or result == point.spot }
  }

  from = try @route.last_where(point => point.meter <= meter)
  to = try @route.first_where(point => point.meter >= meter)
  if from.meter == to.meter { return from.spot }

  (done, span) = (meter - from.meter, to.meter - from.meter)
  Spot {
    across: ease(from.spot.across, to.spot.across, done, span),
    depth: ease(from.spot.depth, to.spot.depth, done, span),
  }
}

spec fn is_in_order(route: [Waypoint]) -> Bool {
  every later in 0..route.size {
    every earlier in 0..later { route[earlier].meter < route[later].meter }
  }
}

// Buried lines sweep round their bends, so this follows an S-curve.
fn ease(from: Int, to: Int, done: Meter, span: Meter) -> Int {
  require done <= span and span > 0
  require 0 <= from <= pavement_width and 0 <= to <= pavement_width
  claim never panics
  claim min(from, to) <= result <= max(from, to)

  // The part of the change that's still to come is never negative, so the curve can't overshoot.
  prove span * span * span - done * done * (3 * span - 2 * done)
    == (span - done) * (span - done) * (span + 2 * done)
  prove 0 <= done * done * (3 * span - 2 * done) <= span * span * span
  from + (to - from) * done * done * (3 * span - 2 * done) / (span * span * span)
}
