// Finds a clear place for each buried line's name.
import ../rules/layout { Meter, pavement_width, street_length }
import ../rules/survey { Survey }

// A label is this many centimeters to one side of its line, and reaches this many meters each way.
const offset = 58
const reach = 4

pub data Place { meter: Meter, across: Int }

pub fn place_for(survey: Survey, line: Int) -> Place? {
  if place_for_service(survey, line) is some(place) { return place }

  // The last few meters are left free, since the locator stands there at the reveal.
  var places = List<Place>()
  for meter in reach..=street_length - 2 * reach {
    spot = survey.lines[line].spot_at(meter) else continue
    for across in [spot.across + offset, spot.across - offset] {
      if offset / 2 <= across <= pavement_width - offset / 2 {
        places.push(Place { meter, across })
      }
    }
  }

  // A service has little choice of place, so the other lines give way to it.
  for other in 0..survey.lines.size {
    taken = place_for_service(survey, other) else continue
    places.retain(place => are_apart(place, taken))
  }

  places.max_by(place => room_at(survey, line, place))
}

// A service is too steep to have a label above or below, so its label goes beside its end, or
// further out if a main runs along the houses there. This is none for any other line.
fn place_for_service(survey: Survey, line: Int) -> Place? {
  if survey.lines[line].kind != :service { return none }
  end = try survey.lines[line].route.last()
  near = Place { meter: max(end.meter - reach - 2, reach), across: offset * 2 / 3 }
  far = Place { ..near, across: near.across + offset }
  if room_at(survey, line, far).0 > room_at(survey, line, near).0 { far } else { near }
}

fn are_apart(a: Place, b: Place) -> Bool {
  (a.meter - b.meter).abs() > 2 * reach or (a.across - b.across).abs() >= offset
}

// Keeping off every line comes first, and then being far from the lines that it doesn't name.
fn room_at(survey: Survey, line: Int, place: Place) -> (Int, Int) {
  var to_any = offset * 4 / 5, to_others = pavement_width
  for meter in place.meter - reach..=place.meter + reach {
    for conductor in survey.sections[meter] {
      gap = (conductor.spot.across - place.across).abs()
      to_any = min(to_any, gap)
      if conductor.line != line { to_others = min(to_others, gap) }
    }
  }

  (to_any, to_others)
}
