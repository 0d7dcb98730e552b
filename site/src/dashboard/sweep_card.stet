// The sweep where she stands, with a pointer that reads any place. It's handed readings alone, so
// it can't draw, name or count the lines.
import ../gauge_list { GaugeList }
import ../keys
import ../rules/gauges { Gauge }
import ../rules/layout { pavement_width }
import ../rules/receiver { Reading }
import ../rules/sweep { Place, across_of, in_meters, last_place }
import ../rules/walk { Sight }
import ../session
import ./chart { Chart, ScaleLabels, Trace }

// The card lies over the far end of the street, until she passes this meter and would be under it.
const last_clear_meter = 26

pub view SweepCard(sight: Sight, curve: List<Reading>) {
  var pointer: Place = sight.pointer_start()

  <section
    id="sweep"
    class="sweep"
    class.behind={sight.position > last_clear_meter}
    aria-label="The sweep at {sight.position} m"
  >
    <header>
      <h2>"Sweep at {sight.position} m"</h2>
      <p><b class="place">{in_meters(@pointer)}</b> " across"</p>
    </header>
    <div class="plot gauge-signal">
      <Curve sight={sight} curve={curve} pointer={@pointer}/>
      <input
        id="pointer"
        type="range"
        aria-label="Pointer"
        aria-valuetext="{in_meters(@pointer)} across, {spoken(curve[@pointer])}"
        min="0"
        max={last_place}
        value={edit @pointer}
        on.keydown={keys.press_on_pointer(event)}
      />
      <ScaleLabels gauge={:signal}/>
    </div>
    <p class="axis">
      <span>"houses"</span>
      <span class="dot-name" style.left="{sight.latest().across * 100 / pavement_width}%">
        "paint dot"
      </span>
      <span>"curb"</span>
    </p>
    <GaugeList class="figures">
      view figure(gauge) { {gauge.figure(curve[@pointer])} }
    </GaugeList>
    if not session.is_revealed {
      <div class="actions">
        <button class="put" on.click={session.peg(@pointer)}>"Peg the cable"</button>
        <button disabled={sight.peg_here() is none} on.click={session.pull_peg()}>
          "Pull the peg"
        </button>
      </div>
    }
  </section>
}

fn spoken(reading: Reading) -> Text {
  Gauge.all.map(gauge => "{gauge.label} {gauge.figure(reading)}").join(", ")
}

// It's drawn in centimeters across, and marks of the signal's dial up.
view Curve(sight: Sight, curve: List<Reading>, pointer: Place) {
  <Chart width={pavement_width} rule_spacing={100} aria-hidden="true">
    <Trace gauge={:signal} points={curve.map(point_of).join(" ")} end={pavement_width}/>
    if sight.peg_here() is some(peg) { <path class="peg-line" d="M{across_of(peg)} 0v100"/> }
    <path class="pointer" d="M{across_of(pointer)} 0v100"/>
    <path class="knob" d="M{point_of(curve[pointer])}h0.001"/>
    <path class="dot-rim" d="M{sight.latest().across} 100h0.001"/>
    <path class="dot" d="M{sight.latest().across} 100h0.001"/>
  </Chart>
}

fn point_of(reading: Reading) -> Text { "{reading.across},{100 - reading.signal}" }
