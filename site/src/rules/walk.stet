// A trainee's replay of one survey. The survey is private, so the page can learn of it only through
// `sight` and `answer`.
import ./layout { Meter, street_length }
import ./receiver { Reading }
import ./survey { Survey }

pub type Walk {
  survey: Survey,
  pub readonly position: Meter,
  pub readonly flags: List<Meter>,
  pub readonly is_revealed: Bool,
}
  // The flags are in order down the street, with at most one to a meter.
  claim every later in 0..@flags.size {
    every earlier in 0..later { @flags[earlier] < @flags[later] }
  }
  // Nothing that she does changes what's under the street.
  claim every method { identical(@survey, old @survey) }

pub fn Walk.new(take survey: Survey) -> Walk {
  claim is_fresh(result, survey)

  Walk { survey, position: 0, flags: [], is_revealed: false }
}

// She's at the start of this street, which is covered and has no flags.
pub spec fn is_fresh(walk: Walk, survey: Survey) -> Bool {
  identical(walk.survey, survey)
    and walk.position == 0
    and walk.flags.is_empty()
    and not walk.is_revealed
}

// Playing, skipping and rewinding are all `go_to`.
pub type Step = go_to(Int) | plant_flag | pull_flag(Meter) | peel_back

pub fn Walk.apply(edit self, step: Step) {
  claim identical(@survey, old @survey)
  claim @position
    == if step is :go_to(meter) { meter.clamp(0, street_length) } else { old @position }

  // Moving keeps her flags, and nothing changes them once she has seen the answer.
  claim if step is :go_to(_) | :peel_back or old @is_revealed { @flags == old @flags }

  // Planting or pulling a flag touches no other.
  claim if step is :plant_flag and not @is_revealed {
    every meter: Meter {
      @flags.has(meter) == (meter == @position or (old @flags).has(meter))
    }
  }

  claim if step is :pull_flag(pulled) and not @is_revealed {
    every meter: Meter {
      @flags.has(meter) == (meter != pulled and (old @flags).has(meter))
    }
  }

  // The street opens only when she asks, at the end of the walk.
  claim @is_revealed == (old @is_revealed or (step is :peel_back and @position == street_length))

  match step {
    :go_to(meter) => @position = meter.clamp(0, street_length)
    :plant_flag => if not @is_revealed and not @flags.has(@position) {
      @flags.insert(@flags.find_where(flag => flag > @position) else @flags.size, @position)
    }
    :pull_flag(meter) => if not @is_revealed and @flags.find(meter) is some(index) {
      _ = @flags.remove(index)
    }
    :peel_back => if @position == street_length { @is_revealed = true }
  }
}

pub fn Walk.start_over(edit self) {
  claim is_fresh(self, old @survey)

  self = Walk(@survey)
}

// All that the dashboard draws from. It has a reading for each meter up to her position.
pub data Sight { position: Meter, readings: List<Reading>, flags: List<Meter> }

pub fn Walk.sight(self) -> Sight {
  claim result.position == @position and result.flags == @flags
  claim result.readings == @survey.readings[..@position + 1]

  Sight { position: @position, readings: @survey.readings[..@position + 1], flags: @flags }
}

pub fn Sight.latest(self) -> Reading { @readings[@position] }

pub fn Walk.answer(self) -> Survey? {
  claim (result is none) == not @is_revealed

  // What she's shown is the street that she walked.
  claim if result is some(shown) { identical(shown, @survey) }

  if @is_revealed { @survey } else { none }
}

// Until the reveal, two streets that have read the same so far look the same, whatever is buried.
pub proof fn gives_nothing_away(a: Walk, b: Walk) {
  require not a.is_revealed and not b.is_revealed
  require a.position == b.position and a.flags == b.flags
  require a.survey.readings[..a.position + 1] == b.survey.readings[..b.position + 1]
  claim a.sight() == b.sight() and a.answer() is none and b.answer() is none
}

// A moment has the same readings and paint, whatever steps led to it.
pub proof fn any_way_there_looks_the_same(start: Walk, steps: [Step], meter: Meter) {
  claim arrive(start, steps, meter).sight().readings == start.survey.readings[..meter + 1]
}

// However she moves, and whatever else she plants or pulls, she sees a flag until she pulls it.
pub proof fn a_flag_stays_until_pulled(start: Walk, steps: [Step], meter: Meter, flag: Meter) {
  require start.sight().flags.has(flag) and not steps.has(:pull_flag(flag))
  claim arrive(start, steps, meter).sight().flags.has(flag)
}

fn arrive(start: Walk, steps: [Step], meter: Meter) -> Walk {
  claim identical(result.survey, start.survey) and result.position == meter
  claim every flag in start.flags { result.flags.has(flag) or steps.has(:pull_flag(flag)) }

  var walk = start
  for step in steps { walk.apply(step) }

  walk.apply(:go_to(meter))
  walk
}
