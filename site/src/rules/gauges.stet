// The three instruments. Their scales are fixed, since one that fitted the street would hint at
// what's ahead.
import ./receiver { Reading }

pub table Gauge | label: Str | full_scale: Int | top_label: Str | bottom_label: Str {
  signal        | "Signal"   | 100             | "100"          | "0"
  current       | "Current"  | 100_000         | "100"          | "0"
  depth         | "Depth"    | 160             | "0"            | "160"
}

pub fn Gauge.value(self, reading: Reading) -> Int {
  match self {
    :signal => reading.signal
    :current => reading.current
    :depth => reading.depth
  }
}

pub fn Gauge.figure(self, reading: Reading) -> Text {
  match self {
    :signal => "{reading.signal}"
    :current => milliamps(reading.current)
    :depth => "{reading.depth} cm"
  }
}

pub fn milliamps(microamps: Int) -> Text { "{(F64(microamps) / 1000.0).to_fixed(1)} mA" }

pub fn Gauge.percent(self, reading: Reading) -> F64 {
  F64(@value(reading)) * 100.0 / F64(@full_scale)
}

// How far down its chart a reading goes, as a percentage. Depth is drawn downward, as it lies.
pub fn Gauge.chart_y(self, reading: Reading) -> F64 {
  if self == :depth { @percent(reading) } else { 100.0 - @percent(reading) }
}
