import ./gauges { milliamps }
import ./samples { each_street }
import ./sweep { place_nearest, sweep_at }

test "on every street, a peg on the dot or on the cable is told how far off it is, and what it read" {
  set_time_limit(120s)
  street = each_street()
  for meter in 0..=60 {
    (cable, followed) = (street.cable_at(meter), street.followed[meter])
    for place in [place_nearest(cable.spot.across), place_nearest(street.readings[meter].across)] {
      note = peg_notes_on(street, [Sweep { meter, peg: place }])[0]
      reading = note.reading else panic("a peg's note has its reading")
      off = (place * 10 - cable.spot.across).abs()
      expect note.text.contains(" is {off} cm from the cable.")
      expect note.text.ends_with("You pegged the {followed.kind.label}.") == (off > 50)
      is_another_line = (reading.current, reading.depth) != (cable.current, cable.spot.depth)
      expect note.text.contains("was louder there") == (off <= 50 and is_another_line)
    }
  }
}

test "on every street, an unfound trap's note gives the nearest place that reads the cable" {
  set_time_limit(120s)
  street = each_street()
  notes = peg_notes_on(street, [])
  expect notes.size == street.traps().size
  for note in notes {
    if note.text.contains("drowned out") { continue }
    cable = street.cable_at(note.meter)
    readers = sweep_at(street, note.meter).filter(reading => {
      (reading.current, reading.depth) == (cable.current, cable.spot.depth)
    })

    nearest = readers.min_by(
      reading => ((reading.across - cable.spot.across).abs(), reading.across)
    ) else panic("no place reads the cable")
    place = nearest.across / 10
    expect note.text.contains(" at {note.meter} m. ")
    expect note.text.contains(
      " {milliamps(cable.current)} and {cable.spot.depth} cm at {place / 10}.{place % 10} m across"
    )
    expect judge_peg(street, note.meter, place) is :found
  }
}
