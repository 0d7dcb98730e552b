// The streets that were laid out by hand. Their names say nothing about what's under them.
import ./layout { Layout, Line, waypoint }

pub table Street | title: Str {
  marigold       | "Marigold Lane"
  peppermint     | "Peppermint Row"
  bluebell       | "Bluebell Walk"
  tangerine      | "Tangerine Terrace"
  plum           | "Plum Parade"
  carnival       | "Carnival Street"
}

pub fn Street.lines(self) -> Layout {
  match self {
    :marigold => branch_goes_straight_on
    :peppermint => shallow_gas_main
    :bluebell => trouble_free
    :tangerine => slow_bleed
    :plum => there_and_back
    :carnival => two_traps
  }
}

// The paint runs on as straight as ever and the depth holds. Only the current tells.
const branch_goes_straight_on: Layout = [
  Line {
    kind: :cable,
    route: [
      waypoint(0, 240, 80), waypoint(27, 240, 80), waypoint(38, 490, 85), waypoint(60, 490, 85),
    ],
  },
  Line {
    kind: :branch,
    link: :joined(27, 56),
    route: [waypoint(27, 240, 80), waypoint(60, 215, 78)],
  },
]

// The signal is stronger on the wrong line than it ever was on the right one.
const shallow_gas_main: Layout = [
  Line {
    kind: :cable,
    route: [
      waypoint(0, 330, 90), waypoint(34, 330, 95), waypoint(45, 110, 95), waypoint(60, 100, 90),
    ],
  },
  Line {
    kind: :service,
    link: :joined(14, 16),
    route: [waypoint(14, 330, 91), waypoint(18, 0, 60)],
  },
  Line {
    kind: :gas,
    link: :joined(34, 62),
    route: [
      waypoint(0, 530, 45), waypoint(22, 530, 45), waypoint(34, 352, 38), waypoint(60, 370, 35),
    ],
  },
]

// The paint swerves and the signal fades as the cable dives under a drain, but nothing is wrong.
const trouble_free: Layout = [
  Line {
    kind: :cable,
    route: [
      waypoint(0, 200, 70), waypoint(12, 190, 70), waypoint(34, 440, 125), waypoint(44, 250, 120),
      waypoint(60, 290, 85),
    ],
  },
  Line {
    kind: :drain,
    route: [
      waypoint(0, 540, 55), waypoint(22, 540, 55), waypoint(38, 90, 60), waypoint(60, 90, 65),
    ],
  },
]

// The current sags for several meters, and then leaps, which it can never do on one line.
const slow_bleed: Layout = [
  Line {
    kind: :cable,
    route: [
      waypoint(0, 380, 75), waypoint(20, 320, 75), waypoint(40, 320, 75), waypoint(50, 520, 75),
      waypoint(60, 520, 75),
    ],
  },
  Line {
    kind: :water,
    link: :bare(8),
    route: [
      waypoint(0, 90, 115), waypoint(16, 90, 115), waypoint(29, 295, 115), waypoint(60, 260, 120),
    ],
  },
]

// The paint leaves the cable, and comes back to it where the phone cable ends.
const there_and_back: Layout = [
  Line {
    kind: :cable,
    route: [
      waypoint(0, 420, 75), waypoint(17, 330, 85), waypoint(28, 480, 90), waypoint(41, 290, 90),
      waypoint(60, 200, 110),
    ],
  },
  Line {
    kind: :telecom,
    link: :joined(17, 45),
    route: [
      waypoint(0, 110, 45), waypoint(6, 110, 45), waypoint(17, 312, 45), waypoint(39, 270, 50),
    ],
  },
  Line {
    kind: :service,
    link: :joined(49, 18),
    route: [waypoint(49, 256, 97), waypoint(53, 0, 70)],
  },
  Line { kind: :drain, route: [waypoint(0, 560, 140), waypoint(60, 560, 150)] },
]

// A harmless service, a branch that comes to a dead end, and a main that only the depth gives away.
const two_traps: Layout = [
  Line {
    kind: :cable,
    route: [
      waypoint(0, 170, 70), waypoint(16, 230, 70), waypoint(22, 390, 70), waypoint(32, 300, 70),
      waypoint(45, 320, 70), waypoint(54, 110, 70), waypoint(60, 110, 70),
    ],
  },
  Line { kind: :service, link: :joined(7, 15), route: [waypoint(7, 194, 70), waypoint(10, 0, 55)] },
  Line {
    kind: :branch,
    link: :joined(16, 63),
    route: [waypoint(16, 230, 70), waypoint(30, 225, 68)],
  },
  Line {
    kind: :water,
    link: :joined(45, 94),
    route: [
      waypoint(0, 540, 105), waypoint(34, 540, 105), waypoint(45, 345, 104), waypoint(60, 380, 110),
    ],
  },
]
