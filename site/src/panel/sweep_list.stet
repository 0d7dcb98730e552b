// Her sweeps, each with a way back to its meter.
import ../rules/sweep { in_meters }
import ../session

pub view SweepList() {
  if session.sight.sweeps.is_empty() { return }

  <section class="sweeps" aria-label="Your sweeps">
    <h3>"Your sweeps"</h3>
    <ul>
      for index, taken in session.sight.sweeps {
        <li>
          <button class="ghost" on.click={session.go_to_sweep(taken.meter)}>
            "Sweep {index + 1} at {taken.meter} m"
          </button>
          <small>
            if taken.peg is some(peg) { "peg {in_meters(peg)} across" } else { "no peg" }
          </small>
        </li>
      }
    </ul>
  </section>
}
