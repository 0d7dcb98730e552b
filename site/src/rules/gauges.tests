import ./samples { each_street }

const sample = Reading { signal: 70, current: 45_260, depth: 40, across: 300 }

expect Gauge.all.map(gauge => gauge.figure(sample)) == ["70", "45.3 mA", "40 cm"]
expect Gauge.all.map(gauge => gauge.chart_y(sample).to_fixed(1)) == ["30.0", "54.7", "25.0"]

test "on every street, no reading runs off its chart, where a clue would be lost" {
  survey = each_street()
  for gauge in Gauge.all {
    expect survey.readings.all(reading => 0.0 <= gauge.chart_y(reading) <= 100.0)
  }
}
