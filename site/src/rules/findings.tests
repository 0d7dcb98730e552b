import ./samples { each_street }
import ./sweep { place_nearest }

test "on every street, a peg on the dot or on the cable is told how far off it is, and what it read" {
  set_time_limit(120s)
  street = each_street()
  for meter in 0..=60 {
    (cable, followed) = (street.cable_at(meter), street.followed[meter])
    for place in [place_nearest(cable.spot.across), place_nearest(street.readings[meter].paint)] {
      note = findings_on(street, [Sweep { meter, peg: place }])[0]
      reading = note.reading else panic("a peg's note has its reading")
      off = (place * 10 - cable.spot.across).abs()
      expect note.text.contains(" is {off} cm from the cable.")
      expect note.text.ends_with("You pegged the {followed.kind.label}.") == (off > 50)
      is_another_line = (reading.current, reading.depth) != (cable.current, cable.spot.depth)
      expect note.text.contains("was louder there") == (off <= 50 and is_another_line)
    }
  }
}
