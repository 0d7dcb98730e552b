// What the strip charts and a sweep's curve have in common.
import ../rules/gauges { Gauge }

// It fills the box that it's in. Its children are drawn from 0 to `width` across, and from 0 to 100
// down.
pub view Chart(width: Int, rule_spacing: Int, children: view(), ...svg) {
  <svg viewBox="0 0 {width} 100" preserveAspectRatio="none" ...>
    for x in 0..=width by rule_spacing { <path class="rule" d="M{x} 0v100"/> }
    for y in [25, 50, 75] { <path class="rule" d="M0 {y}h{width}"/> }
    children()
  </svg>
}

// These go just to the right of that box, which sets --scale-gap.
pub view ScaleLabels(gauge: Gauge) {
  <small class="top">{gauge.top_label}</small>
  <small class="bottom">{gauge.bottom_label}</small>
}

// A line through `points`, which go from 0 to `end` across, shaded back to the gauge's zero.
pub view Trace(gauge: Gauge, points: Str, end: Int) {
  zero = if gauge == :depth { 0 } else { 100 }

  <polygon class="area" points="0,{zero} {points} {end},{zero}"/>
  <polyline class="trace" points={points}/>
}
