// Finds a clear place for each buried line's name.
import ../rules/layout { Meter, pavement_width, street_length }
import ../rules/survey { Survey }

// A label is this many centimeters to one side of its line, and reaches this many meters each way.
const offset = 58
const reach = 4

// The middle of a label.
pub data Anchor { meter: Meter, across: Int }

pub fn anchor_for(survey: Survey, line: Int) -> Anchor? {
  if anchor_for_service(survey, line) is some(anchor) { return anchor }

  // The last few meters are left free, since the locator stands there at the reveal.
  var anchors = List<Anchor>()
  for meter in reach..=street_length - 2 * reach {
    spot = survey.lines[line].spot_at(meter) else continue
    for across in [spot.across + offset, spot.across - offset] {
      if offset / 2 <= across <= pavement_width - offset / 2 {
        anchors.push(Anchor { meter, across })
      }
    }
  }

  // A service has little choice of place, so the other lines give way to it.
  for other in 0..survey.lines.size {
    taken = anchor_for_service(survey, other) else continue
    anchors.retain(anchor => are_apart(anchor, taken))
  }

  anchors.max_by(anchor => room_at(survey, line, anchor))
}

// A service is too steep to have a label above or below, so its label goes beside its end, or
// further out if a main runs along the houses there. This is none for any other line.
fn anchor_for_service(survey: Survey, line: Int) -> Anchor? {
  if survey.lines[line].kind != :service { return none }
  end = try survey.lines[line].route.last()
  near = Anchor { meter: max(end.meter - reach - 2, reach), across: offset * 2 / 3 }
  far = Anchor { ..near, across: near.across + offset }
  if room_at(survey, line, far).0 > room_at(survey, line, near).0 { far } else { near }
}

fn are_apart(a: Anchor, b: Anchor) -> Bool {
  (a.meter - b.meter).abs() > 2 * reach or (a.across - b.across).abs() >= offset
}

// Keeping off every line comes first, and then being far from the lines that it doesn't name.
fn room_at(survey: Survey, line: Int, anchor: Anchor) -> (Int, Int) {
  var to_any = offset * 4 / 5, to_others = pavement_width
  for meter in anchor.meter - reach..=anchor.meter + reach {
    for conductor in survey.sections[meter] {
      gap = (conductor.spot.across - anchor.across).abs()
      to_any = min(to_any, gap)
      if conductor.line != line { to_others = min(to_others, gap) }
    }
  }

  (to_any, to_others)
}
