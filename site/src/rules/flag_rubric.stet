// README.md's rules for flags, for claims only. Its figures are written out, and it calls none of
// the code that it judges, so that one slip can't change both.
import ./clues { is_worth_a_check }
import ./layout { Meter }
import ./flag_verdicts { FlagVerdict }
import ./survey { Survey, Trap }

// `earlier` has the flags that come before this one.
pub spec fn is_deserved(
  verdict: FlagVerdict,
  survey: Survey,
  traps: [Trap],
  earlier: [Meter],
  flag: Meter,
) -> Bool {
  match verdict {
    :caught(trap) => is_first_call(survey, traps, earlier, flag, trap) and flag <= trap.from + 4
    :late(trap) => is_first_call(survey, traps, earlier, flag, trap) and flag > trap.from + 4
    :again(trap) => points_at(survey, traps, flag, trap) and is_called(survey, traps, earlier, trap)
    :fair_doubt => points_at_none(survey, traps, flag) and is_doubtful(survey, traps, flag)
    :false_alarm => is_groundless(survey, traps, flag)
  }
}

pub spec fn is_flawless(survey: Survey, traps: [Trap], flags: [Meter]) -> Bool {
  (every trap in traps { is_called_in_time(survey, traps, flags, trap) })
    and every flag in flags { not is_groundless(survey, traps, flag) }
}

// A flag on a trap means that trap. One on good paint means the next trap, if it's on the last good
// dot, or if that trap is foretold there and it isn't just after a return.
pub spec fn points_at(survey: Survey, traps: [Trap], flag: Meter, trap: Trap) -> Bool {
  if not traps.has(trap) { return false }
  if any other in traps { other.from <= flag <= other.to } { return trap.from <= flag <= trap.to }

  is_next = flag < trap.from and every other in traps { not (flag < other.from < trap.from) }
  is_early = is_foretold(survey, flag, trap) and not follows_a_return(traps, flag)
  is_next and (flag == trap.from - 1 or is_early)
}

// The trap's own line has current at the flag, and a run of unsettled readings leads on from there.
pub spec fn is_foretold(survey: Survey, flag: Meter, trap: Trap) -> Bool {
  (any found in survey.sections[flag] { found.line == trap.line and found.current > 0 })
    and every meter in flag..trap.from { is_unsettled_at(survey, meter) }
}

spec fn points_at_none(survey: Survey, traps: [Trap], flag: Meter) -> Bool {
  every trap in traps { not points_at(survey, traps, flag, trap) }
}

pub spec fn is_called(survey: Survey, traps: [Trap], flags: [Meter], trap: Trap) -> Bool {
  any flag in flags { points_at(survey, traps, flag, trap) }
}

pub spec fn is_called_in_time(survey: Survey, traps: [Trap], flags: [Meter], trap: Trap) -> Bool {
  any flag in flags {
    points_at(survey, traps, flag, trap) and flag <= trap.from + 4
  }
}

spec fn is_first_call(
  survey: Survey,
  traps: [Trap],
  earlier: [Meter],
  flag: Meter,
  trap: Trap,
) -> Bool {
  points_at(survey, traps, flag, trap) and not is_called(survey, traps, earlier, trap)
}

pub spec fn is_groundless(survey: Survey, traps: [Trap], flag: Meter) -> Bool {
  points_at_none(survey, traps, flag) and not is_doubtful(survey, traps, flag)
}

spec fn is_doubtful(survey: Survey, traps: [Trap], flag: Meter) -> Bool {
  is_unsettled_at(survey, flag) or follows_a_return(traps, flag)
}

pub spec fn is_unsettled_at(survey: Survey, meter: Meter) -> Bool {
  changed_over_5_m(survey, meter) or fell_in_one_step(survey, meter)
}

// The meter whose readings a flag's note compares with the flag's own.
pub spec fn start_of_evidence(survey: Survey, flag: Meter) -> Int {
  is_only_the_step = fell_in_one_step(survey, flag) and not changed_over_5_m(survey, flag)
  if is_only_the_step { flag - 1 } else { max(flag - 5, 0) }
}

spec fn changed_over_5_m(survey: Survey, meter: Meter) -> Bool {
  is_worth_a_check(survey.readings[max(meter - 5, 0)], survey.readings[meter])
}

pub spec fn fell_in_one_step(survey: Survey, meter: Meter) -> Bool {
  before = survey.readings[max(meter - 1, 0)].current
  fall = before - survey.readings[meter].current
  fall > 0 and fall * 100 >= 6 * before
}

// For a flag on good paint: the signal came back there, or up to 4 m before.
spec fn follows_a_return(traps: [Trap], flag: Meter) -> Bool {
  any trap in traps { 0 <= flag - (trap.to + 1) <= 4 }
}

pub spec fn go_down_the_street(flags: [Meter]) -> Bool {
  every later in 0..flags.size {
    every earlier in 0..later { flags[earlier] < flags[later] }
  }
}
