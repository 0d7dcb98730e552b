// Small layouts that several files' tests share.
import ./layout { Across, Depth, Kind, Line, Link, waypoint }

pub fn straight(kind: Kind, across: Across, depth: Depth, link: Link = :insulated) -> Line {
  Line { kind, route: [waypoint(0, across, depth), waypoint(60, across, depth)], link }
}

pub const plain_cable = straight(:cable, 300, 80)
