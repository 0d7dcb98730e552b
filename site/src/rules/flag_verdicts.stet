// How each flag is judged once the street is open.
import ./clues {
  Change, Span, are_unsettled_at, change_up_to, jolts_at, look_back, span_of_evidence,
}
import ./layout { Meter, target }
import ./flag_rubric {
  fell_in_one_step, go_down_the_street, is_called, is_called_in_time, is_deserved, is_flawless,
  is_foretold, is_groundless, is_unsettled_at, points_at, start_of_evidence,
}
import ./survey { Survey, Trap, are_in_order }

part proofs/flag_verdicts

// A flag is in time up to this many meters after the signal strays, while the clue is still within
// `look_back`.
pub const grace = look_back - 1

pub type FlagVerdict = caught(Trap) | late(Trap) | again(Trap) | fair_doubt | false_alarm

pub fn FlagVerdict.trap(self) -> Trap? {
  match self {
    :caught(trap) | :late(trap) | :again(trap) => trap
    :fair_doubt | :false_alarm => none
  }
}

pub data JudgedFlag { key meter: Meter, verdict: FlagVerdict, span: Span, evidence: Change }

pub type Report { pub readonly judged_flags: List<JudgedFlag>, pub readonly traps: List<Trap> }
  // There's one good call for each trap caught, so two flags on one can't make up for a miss.
  claim @judged_flags.count(judged => judged.verdict is :caught(_))
    == @traps.count(trap => was_caught(trap, @judged_flags))

pub spec fn was_caught(trap: Trap, judged_flags: [JudgedFlag]) -> Bool {
  any judged in judged_flags { judged.verdict == :caught(trap) }
}

pub fn report_on(survey: Survey, flags: [Meter]) -> Report {
  claim result.judged_flags.size == flags.size

  // Every flag is judged, and its evidence is readings that she had when she stood there.
  claim every index, judged in result.judged_flags {
    judged.meter == flags[index] and was_in_hand(judged.evidence, survey, judged.meter)
  }

  // The evidence is the last 5 m, or the last step if only that unsettles the readings.
  claim every judged in result.judged_flags {
    judged.evidence.from == start_of_evidence(survey, judged.meter)
  }

  // She's never punished for stopping where the current has just fallen 6%.
  claim every judged in result.judged_flags {
    if fell_in_one_step(survey, judged.meter) { judged.verdict is not :false_alarm }
  }

  // A flag on the signal's return to the cable is neither punished nor credited with a trap.
  claim every judged in result.judged_flags {
    if answers_a_return(judged.meter, result.traps) { judged.verdict is :fair_doubt }
  }

  // Every flag gets the verdict that the rubric gives it.
  claim result.traps == survey.traps()
  claim every index, judged in result.judged_flags {
    is_deserved(judged.verdict, survey, result.traps, flags[..index], flags[index])
  }

  // A flag on wrong paint is always put down to the line that the paint was really over.
  claim every judged in result.judged_flags {
    line = survey.followed[judged.meter].line
    line == target or (judged.verdict.trap() is some(trap) and trap.line == line)
  }

  // Before the last good dot, she's never credited with a line that had no current to give it away.
  claim every judged in result.judged_flags {
    if judged.verdict.trap() is some(trap) and judged.meter < trap.from - 1 {
      any found in survey.sections[judged.meter] { found.line == trap.line and found.current > 0 }
    }
  }

  traps = survey.traps()
  var judged_flags = List<JudgedFlag>()
  for at, flag in flags {
    invariant judged_flags.size == at
    invariant judged_flags.count(judged => judged.verdict is :caught(_))
      == traps.count(trap => was_caught(trap, judged_flags))
    invariant every index, judged in judged_flags {
      judged.meter == flags[index]
        and was_in_hand(judged.evidence, survey, judged.meter)
        and is_deserved(judged.verdict, survey, traps, flags[..index], flags[index])
    }

    invariant every index, judged in judged_flags {
      every trap in traps {
        (judged.verdict.trap() == trap) == points_at(survey, traps, flags[index], trap)
      }
    }

    prove every trap in traps {
      is_flagged(trap, judged_flags) == is_called(survey, traps, flags[..at], trap)
    }

    next = judge_flag(survey, traps, judged_flags, flag)
    prove is_deserved(next.verdict, survey, traps, flags[..at], flag)
    proof a_good_call_catches_one_more(traps, judged_flags, next)
    judged_flags.push(next)
  }

  Report { judged_flags, traps }
}

spec fn was_in_hand(evidence: Change, survey: Survey, flag: Meter) -> Bool {
  evidence.from <= evidence.to == flag
    and evidence.before == survey.readings[evidence.from]
    and evidence.after == survey.readings[flag]
}

// It's on good paint, where the signal comes back or up to 4 m on, and isn't a last good dot.
spec fn answers_a_return(flag: Meter, traps: [Trap]) -> Bool {
  (any trap in traps { 0 <= flag - (trap.to + 1) <= 4 })
    and every trap in traps { not trap.covers(flag) and flag != trap.from - 1 }
}

fn judge_flag(survey: Survey, traps: [Trap], earlier: [JudgedFlag], flag: Meter) -> JudgedFlag {
  proved require are_in_order(traps)
  claim result.meter == flag and was_in_hand(result.evidence, survey, flag)

  // She's never told that wrong paint was good, or that she found a trap where there are none.
  claim if traps.any(trap => trap.covers(flag)) { result.verdict.trap() is not none }
  claim if traps.is_empty() { result.verdict.trap() is none }

  span = span_of_evidence(survey.readings, flag)
  evidence = change_up_to(survey.readings, flag, span.meters)
  verdict: FlagVerdict = match trap_meant(survey, traps, flag) {
    some(trap) if is_flagged(trap, earlier) => :again(trap)
    some(trap) if flag <= trap.from + grace => :caught(trap)
    some(trap) => :late(trap)
    none if are_unsettled_at(survey.readings, flag) => :fair_doubt
    none if trap_just_left(traps, flag) is not none => :fair_doubt
    none => :false_alarm
  }

  JudgedFlag { meter: flag, verdict, span, evidence }
}

fn trap_meant(survey: Survey, traps: [Trap], flag: Meter) -> Trap? {
  proved require are_in_order(traps)
  claim if result is some(trap) { traps.has(trap) }
  claim every trap in traps { (result == trap) == points_at(survey, traps, flag, trap) }

  if traps.first_where(trap => trap.covers(flag)) is some(trap) { return trap }

  // A flag on the last good dot always counts.
  if traps.first_where(trap => flag + 1 == trap.from) is some(trap) { return trap }

  // The signal's return unsettles the readings by itself, so there they foretell nothing.
  if trap_just_left(traps, flag) is not none { return none }
  next = try traps.first_where(trap => flag < trap.from)
  if foresees(survey, flag, next) { next } else { none }
}

// For a flag on good paint, the trap that the signal came back from within `look_back`.
pub fn trap_just_left(traps: [Trap], flag: Meter) -> Trap? {
  traps.last_where(trap => flag - look_back <= trap.to < flag)
}

// An early flag counts if the trap's line has begun to take current, and the readings never settle
// from there on. Before that, something else unsettled them, such as a house service.
fn foresees(survey: Survey, flag: Meter, trap: Trap) -> Bool {
  claim result == is_foretold(survey, flag, trap)

  for meter in flag..trap.from {
    if not are_unsettled_at(survey.readings, meter) { return false }
  }

  survey.sections[flag].any(found => found.line == trap.line and found.current > 0)
}

fn is_flagged(trap: Trap, judged_flags: [JudgedFlag]) -> Bool {
  judged_flags.any(judged => judged.verdict.trap() == trap)
}

pub fn Report.missed(self) -> List<Trap> {
  claim every trap: Trap {
    result.has(trap)
      == (@traps.has(trap) and every judged in @judged_flags { judged.verdict.trap() != trap })
  }

  @traps.filter(trap => not is_flagged(trap, @judged_flags))
}

pub fn Report.caught(self) -> Int { @judged_flags.count(judged => judged.verdict is :caught(_)) }
pub fn Report.late(self) -> Int { @judged_flags.count(judged => judged.verdict is :late(_)) }

pub fn Report.false_alarms(self) -> Int {
  @judged_flags.count(judged => judged.verdict is :false_alarm)
}

pub fn Report.stars(self) -> Int {
  spec alarms = @judged_flags.count(judged => judged.verdict is :false_alarm)
  claim 0 <= result <= 3
  claim (result == 3) == (alarms == 0 and every trap in @traps { was_caught(trap, @judged_flags) })
  claim (result >= 2)
    == (alarms <= 1 and every trap in @traps {
      any judged in @judged_flags { judged.verdict.trap() == trap }
    })

  claim (result >= 1)
    == (result >= 2 or any judged in @judged_flags { judged.verdict is :caught(_) | :late(_) })

  if @caught() == @traps.size and @false_alarms() == 0 { return 3 }
  if @missed().is_empty() and @false_alarms() <= 1 { return 2 }
  if @caught() + @late() > 0 { 1 } else { 0 }
}

// What the help promises, and no less: three stars are for flagging each trap in time, and planting
// no flag where nothing called for one. A walk keeps its flags in order, as this requires.
pub proof fn three_stars_are_earned(survey: Survey, flags: [Meter]) {
  require go_down_the_street(flags)
  claim (report_on(survey, flags).stars() == 3) == is_flawless(survey, survey.traps(), flags)

  report = report_on(survey, flags)
  traps = survey.traps()
  prove every trap in traps {
    was_caught(trap, report.judged_flags) == is_called_in_time(survey, traps, flags, trap)
  } by {
    the_first_flag_decides(survey, traps, flags, report.judged_flags, trap)
  }

  prove every index, flag in flags {
    (report.judged_flags[index].verdict is :false_alarm) == is_groundless(survey, traps, flag)
  }
}

// No street needs luck: flagging just the jolts, which she can see, earns three stars.
pub proof fn the_readings_are_enough(survey: Survey, flags: [Meter]) {
  require go_down_the_street(flags)
  require every meter: Meter { flags.has(meter) == jolts_at(survey.readings, meter) }
  claim report_on(survey, flags).stars() == 3

  traps = survey.traps()
  prove every trap in traps {
    flags.has(trap.from) and points_at(survey, traps, trap.from, trap)
  }

  prove every flag in flags { not is_groundless(survey, traps, flag) } by {
    prove flag > 0 and survey.followed[flag].line != survey.followed[flag - 1].line
  }

  three_stars_are_earned(survey, flags)
}
