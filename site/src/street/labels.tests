import ../rules/mystery { mystery_street }

test "a house service's name isn't written on the water main that runs 45 cm from the houses" {
  place = place_for(mystery_street(4), 1) else panic("the service has no label")
  expect place.across >= 45 + 40
}
