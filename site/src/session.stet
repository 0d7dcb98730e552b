// The page's state, and the only code that changes it.
import ./rules/streets { Street }
import ./rules/survey { Survey }
import ./rules/walk { Walk }

pub var street = Street.marigold
var current_walk = fresh_walk(:marigold)

pub live sight = @current_walk.sight()

fn fresh_walk(chosen: Street) -> Walk {
  Walk(Survey.of_layout(chosen.lines()) else panic("the street is unfair"))
}

pub fn go_to(meter: Int) { @current_walk.apply(:go_to(meter)) }
