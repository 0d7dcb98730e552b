import ../rules/layout { Line }
import ../rules/mystery { mystery_street }
import ../rules/samples { each_street }

test "a house service's name isn't written on the water main that runs 45 cm from the houses" {
  anchor = anchor_for(mystery_street(4), 1) else panic("the service has no label")
  expect anchor.across >= 45 + 40
}

// In the picture a name is about 7 m long and 40 cm high, and a line is about 40 cm wide.
test "on every street, each name is beside its own line, and clear of every line and name" {
  survey = each_street()
  var anchors = List<Anchor>()
  for index, named in survey.lines {
    anchor = anchor_for(survey, index) else panic("a line has no label")
    expect comes_within(named, anchor, 6, 60)
    expect not survey.lines.any(line => comes_within(line, anchor, 3, 39))
    expect anchors.all(other => {
      (other.meter - anchor.meter).abs() > 7 or (other.across - anchor.across).abs() >= 40
    })

    anchors.push(anchor)
  }
}

fn comes_within(line: Line, anchor: Anchor, meters: Int, centimeters: Int) -> Bool {
  for meter in 0..=street_length {
    spot = line.spot_at(meter) else continue
    if (meter - anchor.meter).abs() <= meters
        and (spot.across - anchor.across).abs() <= centimeters {
      return true
    }
  }

  false
}
