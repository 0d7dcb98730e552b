// The three gauges' names side by side, each over whatever figure the caller gives it.
import ./rules/gauges { Gauge }

pub view GaugeList(figure: view(Gauge), ...dl) {
  <dl ...>
    for gauge in Gauge.all {
      <div class="gauge-{gauge.name}">
        <dt>{gauge.label}</dt>
        <dd>figure(gauge)</dd>
      </div>
    }
  </dl>
}
