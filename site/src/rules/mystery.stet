// Invents a street from a number, for trainees who know the other streets by heart. This only
// proposes layouts, and `Survey.of_layout` decides whether one is fair.
import random { Rng }
import ./layout {
  Across, Depth, Kind, Layout, Line, Link, Meter, Waypoint, pavement_width, street_length, waypoint,
}
import ./survey { Survey }

pub const mystery_count = 999
pub type MysteryNumber = Int where 1 <= it <= mystery_count

// The cable runs straight for this many meters up to the first site, and takes as many to turn
// away.
const run = 9

type Feature = nothing | service | branch | shallow_main | bare_main

// A place where something may happen. A line that begins there goes on `until` some meter.
data Site { meter: Meter, across: Across, depth: Depth, until: Meter }

pub fn mystery_street(number: MysteryNumber) -> Survey {
  // A number has to give the same street after an upgrade, which Stet doesn't promise of these two.
  claim never uses Rng.between
  claim never uses Rng.chance

  var rng = random.new(number)
  features = rng.sample(Feature.all, 2)
  for _ in 0..100 {
    if Survey.of_layout(propose(edit rng, features)) is some(fair) { return fair }
  }

  panic("no fair street was found")
}

fn between(edit rng: Rng, low: Int, high: Int) -> Int { low + rng.below(high - low + 1) }

fn propose(edit rng: Rng, features: [Feature]) -> Layout {
  var lanes: List<Across> = [between(edit rng, 160, 230), between(edit rng, 370, 440)]
  rng.shuffle(edit lanes)
  first = Site {
    meter: between(edit rng, 15, 21),
    across: lanes[0],
    depth: between(edit rng, 74, 88),
    until: between(edit rng, 31, 35),
  }

  second = Site {
    meter: between(edit rng, 45, 50),
    across: lanes[1],
    depth: between(edit rng, 74, 96),
    until: street_length,
  }

  var lines: Layout = [cable_through(first, second)]
  for index, site in [first, second] {
    if line_for(edit rng, features[index], site) is some(line) { lines = lines + [line] }
  }

  lines
}

fn cable_through(first: Site, second: Site) -> Line {
  route: List<Waypoint> = [
    waypoint(0, pavement_width / 2, first.depth),
    waypoint(first.meter - run, first.across, first.depth),
    waypoint(first.meter, first.across, first.depth),
    waypoint(first.meter + run, second.across, first.depth),
    waypoint(second.meter, second.across, second.depth),
    waypoint(street_length, first.across, second.depth),
  ]
  Line { kind: :cable, route }
}

fn line_for(edit rng: Rng, feature: Feature, site: Site) -> Line? {
  match feature {
    :nothing => none
    :service => spur(:service, site, waypoint(site.meter + 4, 0, 60), between(edit rng, 14, 20))
    :branch =>
      spur(:branch, site, waypoint(site.until, site.across, site.depth), between(edit rng, 54, 66))
    :shallow_main => {
      kind: Kind = if rng.float() < 0.5 { :gas } else { :telecom }
      passing_main(
        kind,
        site,
        site.meter,
        between(edit rng, 34, 46),
        :joined(site.meter, between(edit rng, 45, 70)),
      )
    }
    :bare_main => passing_main(
      :water,
      site,
      site.meter - 7,
      site.depth + between(edit rng, 32, 45),
      :bare(between(edit rng, 9, 12)),
    )
  }
}

fn spur(kind: Kind, site: Site, end: Waypoint, share: Int) -> Line {
  Line {
    kind,
    route: [waypoint(site.meter, site.across, site.depth), end],
    link: :joined(site.meter, share),
  }
}

// A main keeps to the nearer edge of the pavement, and then swings in to meet the cable.
fn passing_main(kind: Kind, site: Site, meets: Meter, depth: Depth, link: Link) -> Line {
  (edge, beside) = if site.across < pavement_width / 2 {
    (45, site.across - 15)
  } else {
    (pavement_width - 45, site.across + 15)
  }

  route: List<Waypoint> = [
    waypoint(0, edge, depth),
    waypoint(meets - 7, edge, depth),
    waypoint(meets, beside, depth),
    waypoint(site.until, beside, depth),
  ]
  Line { kind, route, link }
}
