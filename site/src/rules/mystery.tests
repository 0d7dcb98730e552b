import ./clues { change_up_to }
import ./explain { widest_miss }

expect mystery_street(7) == mystery_street(7) and mystery_street(7) != mystery_street(8)

test "every number gives a street whose traps matter, and whose clues last while a flag is in time" {
  set_time_limit(120s)
  var by_traps = [0, 0, 0]
  for number in 1..=mystery_count {
    walked = mystery_street(number)
    by_traps[walked.traps().size] += 1
    for trap in walked.traps() {
      expect widest_miss(walked, trap) > 100
      for flag in trap.from..=trap.from + 4 {
        expect change_up_to(walked.readings, flag, 5).is_unsettled()
      }
    }
  }

  // She can't count on any one number of traps.
  expect by_traps.all(count => count > 80)
}
