// A dial and a strip chart for each gauge. The charts line up with the street above them.
import ../rules/gauges { Gauge }
import ../rules/layout { street_length }
import ../rules/receiver { Reading }
import ../rules/survey { Trap }
import ../rules/walk { Sight }
import ./chart { Chart, ScaleLabels, Trace }

// `traps` is empty until the reveal.
pub view Instruments(sight: Sight, traps: List<Trap>) {
  <div class="instruments">
    for gauge in Gauge.all {
      <div class="instrument gauge-{gauge.name}">
        <Dial gauge={gauge} reading={sight.latest()}/>
        <StripChart gauge={gauge} sight={sight} traps={traps}/>
      </div>
    }
  </div>
}

view Dial(gauge: Gauge, reading: Reading) {
  percent = gauge.percent(reading)

  <div class="dial">
    <svg viewBox="-56 -56 112 62" aria-hidden="true">
      <path class="arc" d="M-50 0a50 50 0 0 1 100 0"/>
      <path
        class="arc lit"
        d="M-50 0a50 50 0 0 1 100 0"
        pathLength="100"
        stroke-dasharray="{percent.to_fixed(1)} 200"
      />
      for mark in 0..=10 {
        <path class="tick" d="M-42 0h5" transform="rotate({mark * 18})"/>
      }
      <path class="needle" d="M0 -3L-43 0L0 3z" style.rotate="{(percent * 1.8).round()}deg"/>
      <circle r="5" fill="white"/>
    </svg>
    <p>"{gauge.label} " <b class="figure">{gauge.figure(reading)}</b></p>
  </div>
}

fn points_of(gauge: Gauge, readings: [Reading]) -> Text {
  List
    .filled_by(readings.size, meter => "{meter},{gauge.chart_y(readings[meter]).to_fixed(1)}")
    .join(" ")
}

view StripChart(gauge: Gauge, sight: Sight, traps: List<Trap>) {
  <div class="chart">
    <Chart
      width={street_length}
      rule_spacing={10}
      role="img"
      aria-label="{gauge.label} from 0 to {sight.position} m"
    >
      for trap in traps {
        <rect class="trap" x={trap.from} width={trap.to - trap.from} height="100"/>
      }
      for meter in sight.flags { <path class="flag-line" d="M{meter} 0v100"/> }
      <Trace gauge={gauge} points={points_of(gauge, sight.readings)} end={sight.position}/>
      <path class="pen" d="M{sight.position} {gauge.chart_y(sight.latest()).to_fixed(1)}h0.001"/>
    </Chart>
    <ScaleLabels gauge={gauge}/>
  </div>
}
