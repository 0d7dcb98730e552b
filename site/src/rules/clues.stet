// What a trainee can tell from the readings alone. Nothing here knows the layout.
import ./layout { Meter }
import ./receiver { Reading }

// A jolt is a change of at least this much in a single step.
pub const jolt_fall_percent = 30
pub const jolt_rise_percent = 15
pub const jolt_depth = 25

// Over a few meters, a smaller fall in the current is reason enough to stop and check.
pub const look_back = 5
pub const sag_percent = 12

// So is a fall of this much in one step, which is how a sag begins.
pub const dip_percent = 6

// The readings at two meters of a walk.
pub data Change { from: Meter, to: Meter, before: Reading, after: Reading }

// The change over the `meters` that lead up to `meter`.
pub fn change_up_to(readings: [Reading], meter: Meter, meters: Meter) -> Change {
  require meter < readings.size
  claim result.to == meter and result.from == max(meter - meters, 0)
  claim result.before == readings[result.from] and result.after == readings[meter]

  from = max(meter - meters, 0)
  Change { from, to: meter, before: readings[from], after: readings[meter] }
}

pub fn Change.current_fell(self, percent: Int) -> Bool {
  @after.current < @before.current and @after.current * 100 <= @before.current * (100 - percent)
}

pub fn Change.current_rose(self) -> Bool {
  @after.current > @before.current
    and @after.current * 100 >= @before.current * (100 + jolt_rise_percent)
}

pub fn Change.depth_jumped(self) -> Bool { (@after.depth - @before.depth).abs() >= jolt_depth }

// The signal's strength plays no part in either test, which is the lesson.
pub fn Change.is_jolt(self) -> Bool {
  claim result == is_plain_to_see(@before, @after)

  @current_fell(jolt_fall_percent) or @current_rose() or @depth_jumped()
}

pub fn Change.is_unsettled(self) -> Bool {
  claim result == is_worth_a_check(@before, @after)

  @is_jolt() or @current_fell(sag_percent)
}

pub fn jolts_at(readings: [Reading], meter: Meter) -> Bool {
  require meter < readings.size

  // A clue is large enough to see on the charts, and far larger than the receiver's wobble.
  claim result == (meter > 0 and is_plain_to_see(readings[meter - 1], readings[meter]))

  change_up_to(readings, meter, 1).is_jolt()
}

pub fn are_unsettled_at(readings: [Reading], meter: Meter) -> Bool {
  require meter < readings.size

  change_up_to(readings, meter, look_back).is_unsettled()
    or span_of_evidence(readings, meter) == :last_step
}

// How far back a flag's evidence goes, and the least fall in the current that counts over that far.
pub table Span | meters: Meter | least_fall: Int {
  last_step    | 1             | dip_percent
  last_few     | look_back     | sag_percent
}

// It's the last step if that alone unsettles the readings.
pub fn span_of_evidence(readings: [Reading], meter: Meter) -> Span {
  require meter < readings.size

  only_dips = change_up_to(readings, meter, 1).current_fell(dip_percent)
    and not change_up_to(readings, meter, look_back).is_unsettled()
  if only_dips { :last_step } else { :last_few }
}

pub spec fn is_plain_to_see(before: Reading, after: Reading) -> Bool {
  rise = after.current - before.current
  (after.depth - before.depth).abs() >= 25
    or (rise < 0 and -rise * 100 >= 30 * before.current)
    or (rise > 0 and rise * 100 >= 15 * before.current)
}

pub spec fn is_worth_a_check(before: Reading, after: Reading) -> Bool {
  fall = before.current - after.current
  is_plain_to_see(before, after) or (fall > 0 and fall * 100 >= 12 * before.current)
}
