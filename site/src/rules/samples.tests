// Small layouts that several files' tests share.
import ./layout { Across, Depth, Kind, Line, Link, Meter, Percent, Waypoint, waypoint }
import ./mystery { mystery_count, mystery_street }
import ./streets { Street }
import ./survey { Survey }

pub fn straight(kind: Kind, across: Across, depth: Depth, link: Link = :insulated) -> Line {
  Line { kind, route: [waypoint(0, across, depth), waypoint(60, across, depth)], link }
}

pub const plain_cable = straight(:cable, 300, 80)

// A straight line beside `plain_cable`, which is joined to it at its first meter.
pub fn tap(kind: Kind, from: Meter, to: Meter, depth: Depth, share: Percent) -> Line {
  route: List<Waypoint> = [waypoint(from, 310, depth), waypoint(to, 310, depth)]
  Line { kind, route, link: :joined(from, share) }
}

pub fn survey_with(others: List<Line>) -> Survey {
  Survey.of_layout([plain_cable] + others) else panic("the sample is unfair")
}

pub fn surveyed(street: Street) -> Survey {
  Survey.of_layout(street.lines()) else panic("the street is unfair")
}

// A test that calls this runs once for each street that the page offers.
pub fn each_street() -> Survey {
  each(surveyed(each(Street.all)), mystery_street(each(1..=mystery_count)))
}

// The page's streets keep their features far apart. These have two within a few meters, and are
// none where that's unfair.
pub fn each_crowded_street() -> Survey? {
  Survey.of_layout([plain_cable, each_feature(20, each(20..=27)), each_feature(each(21..=32), 60)])
}

fn each_feature(from: Meter, to: Meter) -> Line {
  each(
    tap(:service, from, to, 80, 15),
    tap(:branch, from, to, 80, 60),
    tap(:gas, from, to, 40, 50),
    Line { ..tap(:water, from, to, 120, 0), link: :bare(12) },
  )
}
