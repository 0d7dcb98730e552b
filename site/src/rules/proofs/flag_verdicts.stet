part of flag_verdicts

proof fn a_good_call_catches_one_more(traps: [Trap], judged_flags: [JudgedFlag], next: JudgedFlag) {
  require are_in_order(traps)
  require if next.verdict is :caught(trap) {
    traps.has(trap) and not was_caught(trap, judged_flags)
  }

  claim traps.count(trap => was_caught(trap, judged_flags + [next]))
    == traps.count(trap => was_caught(trap, judged_flags)) + Int(next.verdict is :caught(_))
}

// Only a trap's first flag can be a good call, and if any of its flags is in time, that one is.
proof fn the_first_flag_decides(
  survey: Survey,
  traps: [Trap],
  flags: [Meter],
  judged_flags: [JudgedFlag],
  trap: Trap,
) {
  require go_down_the_street(flags) and are_in_order(traps) and judged_flags.size == flags.size
  require every index, judged in judged_flags {
    is_deserved(judged.verdict, survey, traps, flags[..index], flags[index])
  }

  claim was_caught(trap, judged_flags) == is_called_in_time(survey, traps, flags, trap)

  if flags.find_where(flag => points_at(survey, traps, flag, trap)) is some(first) {
    prove every other in traps {
      other == trap or not points_at(survey, traps, flags[first], other)
    }
  }
}
