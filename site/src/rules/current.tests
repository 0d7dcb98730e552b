import ./layout { waypoint }
import ./samples { plain_cable, straight }

fn currents_at(other: Line, meter: Meter) -> List<Int> {
  sections([plain_cable, other])[meter].map(conductor => Int(conductor.current))
}

test "the soil takes half a percent each meter, and an insulated line takes nothing" {
  drain = straight(:drain, 300, 90)
  expect currents_at(drain, 0) == [90_000, 0]
  expect currents_at(drain, 1) == [89_550, 0]
  expect currents_at(drain, 2) == [89_103, 0]
}

test "a joint takes its share once" {
  branch = straight(:branch, 300, 80, link: :joined(1, 60))
  expect currents_at(branch, 0) == [90_000, 0]
  expect currents_at(branch, 1) == [35_820, 53_730]
  expect currents_at(branch, 2) == [35_641, 53_462]
}

test "a bare main takes a share at each meter, but only within 70 cm" {
  expect currents_at(straight(:gas, 370, 80, link: :bare(10)), 0) == [81_000, 9_000]
  expect currents_at(straight(:gas, 370, 80, link: :bare(10)), 1) == [72_536, 17_014]
  expect currents_at(straight(:gas, 371, 80, link: :bare(10)), 1) == [89_550, 0]
  expect currents_at(straight(:gas, 350, 130, link: :bare(10)), 1) == [89_550, 0]
}

test "a line is only in the slices that it passes through" {
  stub = Line { kind: :gas, route: [waypoint(5, 100, 50), waypoint(6, 100, 50)] }
  expect [4, 5, 6, 7].map(meter => currents_at(stub, meter).size) == [1, 2, 2, 1]
}

test "no slice carries more than the transmitter gave" (others: List<Line>) {
  for section in sections([plain_cable] + others) {
    expect section.sum(conductor => conductor.current) <= 90_000
  }
}
