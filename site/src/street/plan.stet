// Where things go in the picture of the street. Its width is exaggerated, to make room for the
// lines.
import ../rules/layout { pavement_width }

pub const width = 1000
pub const height = 380
pub const house_fronts = 112
pub const curb = y_of(pavement_width)

pub fn x_of(meter: Int) -> Int { 190 + 13 * meter }
pub fn y_of(across: Int) -> Int { house_fronts + across * 36 / 100 }
