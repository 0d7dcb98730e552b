// Where the page gets its streets. Each leaves here already covered, inside a `Walk`, so no other
// part of the page holds a layout before the reveal.
import ./rules/layout { Layout }
import ./rules/mystery { MysteryNumber, mystery_street }
import ./rules/streets { Street }
import ./rules/survey { Survey }
import ./rules/walk { Walk }
import ./street_id { StreetId }

// This is a port so that a test can bury something else under the same street.
pub port Ground {
  under_street(street: Street) -> Layout
  under_mystery(number: MysteryNumber) -> Layout
}

pub data RealGround {}

pub RealGround is Ground {
  fn under_street(self, street: Street) -> Layout { street.lines() }
  fn under_mystery(self, number: MysteryNumber) -> Layout { mystery_street(number).lines }
}

pub fn new_walk(id: StreetId) -> Walk {
  lines = match id {
    :laid_out(street) => Ground.under_street(street)
    :mystery(number) => Ground.under_mystery(number)
  }

  Walk(Survey.of_layout(lines) else panic("the street is unfair"))
}
