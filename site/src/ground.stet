// Where the page gets its streets. Each leaves here already covered, inside a `Walk`, so no other
// part of the page holds a layout before the reveal.
import ./rules/mystery { MysteryNumber, mystery_street }
import ./rules/streets { Street }
import ./rules/survey { Survey }
import ./rules/walk { Walk }

pub fn street_walk(street: Street) -> Walk {
  Walk(Survey.of_layout(street.lines()) else panic("the street is unfair"))
}

pub fn mystery_walk(number: MysteryNumber) -> Walk { Walk(mystery_street(number)) }
