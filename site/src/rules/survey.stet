// One walk down a street, worked out in full from its layout before any of it is shown.
import ./clues { is_plain_to_see, jolts_at }
import ./current { Conductor, Section, gap_to, has_true_currents, is_slice }
import ./layout { Layout, Meter, street_length, target }
import ./receiver { Reading, is_faithful, is_loudest, loudest, read_over, signal_of_all }

// Each list has an item for each meter.
pub type Survey {
  pub readonly lines: Layout,
  pub readonly sections: List<Section>,
  pub readonly followed: List<Conductor>,
  pub readonly readings: List<Reading>,
}
  claim @sections.size == @followed.size == @readings.size == street_length + 1
  // Each reading is of a line that really lies there, with the current that the layout gives it.
  claim every meter in 0..=street_length {
    is_slice(@sections[meter], @lines, meter)
      and has_true_currents(@sections[meter], @lines, meter)
      and @sections[meter].has(@followed[meter])
      and is_faithful(@readings[meter], @followed[meter])
  }
  // That line is the loudest from where she stood a meter before, or at the start from over it.
  claim every meter in 0..=street_length {
    is_loudest(@followed[meter], @sections[meter], @followed[max(meter - 1, 0)].spot.across)
  }
  // The signal is that of all the lines together, heard from over the one that she follows.
  claim every meter in 0..=street_length {
    @readings[meter].signal == signal_of_all(@sections[meter], @followed[meter].spot.across)
  }
  // The walk starts on the cable, and the readings jolt where it changes lines and nowhere else.
  claim @followed[0].line == target
  claim every meter in 1..=street_length {
    (@followed[meter].line != @followed[meter - 1].line) == jolts_at(@readings, meter)
  }
  // The cable runs the whole street, so a peg can be measured from it at any meter.
  claim every section in @sections { begins_with_cable(section) }

fn begins_with_cable(section: Section) -> Bool { section.first()?.line == target }

// This is none for a layout that would be unfair to a trainee, such as one whose trap has no clue.
pub fn Survey.of_layout(lines: Layout) -> Survey? {
  claim if result is some(made) {
    made.lines == lines and made.sections == current.sections(lines)
  }

  sections = current.sections(lines)
  var standing = (try lines[target].spot_at(0)).across
  spec start = standing
  var followed = List<Conductor>(), readings = List<Reading>()
  for meter in 0..=street_length {
    invariant followed.size == readings.size == meter
    invariant standing == if meter == 0 { start } else { followed[meter - 1].spot.across }
    invariant every done in 0..meter {
      from = if done == 0 { start } else { followed[done - 1].spot.across }
      is_loudest(followed[done], sections[done], from)
        and is_faithful(readings[done], followed[done])
        and readings[done].signal == signal_of_all(sections[done], followed[done].spot.across)
    }

    found = try loudest(sections[meter], standing)
    standing = found.spot.across
    followed.push(found)
    readings.push(read_over(found, sections[meter], meter))
  }

  if followed[0].line != target or not sections.all(begins_with_cable) { return none }
  for meter in 1..=street_length {
    changes_line = followed[meter].line != followed[meter - 1].line
    if changes_line != jolts_at(readings, meter) { return none }
  }

  Survey { lines, sections, followed, readings }
}

pub fn Survey.cable_at(self, meter: Meter) -> Conductor {
  claim result.line == target and @sections[meter].has(result)
  claim @lines[target].spot_at(meter) == result.spot

  @sections[meter][0]
}

// How far her dot is from the cable, in centimeters.
pub fn Survey.dot_gap(self, meter: Meter) -> Int {
  gap_to(@cable_at(meter), @readings[meter].across)
}

// A stretch of paint that follows one wrong line. Both ends are part of it.
pub data Trap { key from: Meter, to: Meter, line: Int }

pub fn Trap.covers(self, meter: Int) -> Bool { @from <= meter <= @to }

pub fn Survey.traps(self) -> List<Trap> {
  // Every trap leaves a clue, at the very meter where it begins.
  claim every trap in result {
    trap.from > 0 and is_plain_to_see(@readings[trap.from - 1], @readings[trap.from])
  }

  // Each trap is a whole stretch of wrong paint, and no wrong paint is left out.
  claim every trap in result { @is_wrong_stretch(trap) }
  claim every meter in 0..=street_length {
    (@followed[meter].line != target) == any trap in result { trap.from <= meter <= trap.to }
  }

  claim are_in_order(result)

  var found = List<Trap>()
  for meter in 1..=street_length {
    invariant every trap in found { trap.from < meter and @is_wrong_stretch(trap) }

    // A new trap begins where she changes lines, which can't be inside an earlier one.
    invariant are_in_order(found)

    line = @followed[meter].line
    if line != target and line != @followed[meter - 1].line {
      found.push(Trap { from: meter, to: @end_of_stretch(meter), line })
    }
  }

  found
}

// She follows the trap's line, which isn't the cable, from its first meter to its last, and not at
// the meter before or the meter after.
pub spec fn Survey.is_wrong_stretch(self, trap: Trap) -> Bool {
  0 < trap.from <= trap.to
    and trap.line != target
    and @followed[trap.from - 1].line != trap.line
    and (trap.to == street_length or @followed[trap.to + 1].line != trap.line)
    and every meter in trap.from..=trap.to { @followed[meter].line == trap.line }
}

// They go down the street, and no two overlap.
pub spec fn are_in_order(traps: [Trap]) -> Bool {
  every later in 0..traps.size {
    traps[later].from <= traps[later].to
      and every earlier in 0..later { traps[earlier].to < traps[later].from }
  }
}

fn Survey.end_of_stretch(self, from: Meter) -> Meter {
  spec line = @followed[from].line
  claim result >= from and every meter in from..=result { @followed[meter].line == line }
  claim result == street_length or @followed[result + 1].line != line

  for meter in from..street_length {
    if @followed[meter + 1].line != @followed[from].line { return meter }
  }

  street_length
}

// A trainee who has seen no clue yet is never misled: her paint is within 5 cm of the cable.
pub proof fn steady_readings_mean_good_paint(survey: Survey, meter: Meter) {
  require every earlier in 1..=meter { not jolts_at(survey.readings, earlier) }
  claim survey.followed[meter].line == target
  claim survey.lines[target].spot_at(meter) is some(cable)
    and (survey.readings[meter].across - cable.across).abs() <= 5

  if meter > 0 { steady_readings_mean_good_paint(survey, meter - 1) }
}
