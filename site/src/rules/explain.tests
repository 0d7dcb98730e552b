import ./marking { report_on }
import ./receiver { Reading }
import ./samples { surveyed }
import ./streets { Street }

const usual = Reading { signal: 60, current: 50_000, depth: 80, paint: 300 }

fn said(after: Reading) -> Text { describe(Change { from: 3, to: 8, before: usual, after }) }

expect said(Reading { ..usual, current: 30_000 }) == "From 3 to 8 m the current fell 40%."

expect said(Reading { ..usual, current: 75_000, depth: 40, signal: 90 })
  == "From 3 to 8 m the current rose 50% and the depth jumped by 40 cm, while the signal grew stronger."

expect said(Reading { ..usual, depth: 95 })
  == "From 3 to 8 m neither the current nor the depth changed sharply."

fn note_at(street: Street, flag: Meter) -> Note {
  walked = surveyed(street)
  notes_on(walked, report_on(walked, [flag])).first_where(note => note.flag == 1)
    else panic("the flag has no note")
}

expect note_at(:marigold, 0).seen.starts_with("This was the first reading")
expect note_at(:marigold, 50).seen.starts_with("From 26 to 27 m the current fell 4")

expect note_at(:tangerine, 33).buried
  .starts_with("You stopped 4 m before the signal strayed. A water main ran close")

expect note_at(:peppermint, 15).buried.contains("A house service took some of the current")
expect note_at(:plum, 44).buried.ends_with("came back to the cable from a phone cable at 40 m.")
expect note_at(:bluebell, 25).buried.contains("It bent because the cable does. The signal faded")
expect note_at(:bluebell, 5).buried == "The paint was right over the cable."

test "a flag within four meters of a trap's start is always told its clue" {
  for street in Street.all {
    for trap in surveyed(street).traps() {
      for flag in trap.from..=trap.from + 4 {
        expect not note_at(street, flag).seen.contains("neither")
      }
    }
  }
}
