// The side panel before the reveal. Its words are the same on every street.
import icons { Icon }
import ../rules/clues { jolt_depth, jolt_fall_percent }
import ../session
import ./sweep_list { SweepList }

pub view Briefing() {
  <h2>"Can you trust the paint?"</h2>
  <p>
    "She's tracing one buried cable, and paints a dot over the loudest signal. "
    <b>"Plant a flag wherever you think it has strayed"</b> " onto something else."
  </p>
  <ul class="tips">
    <li class="current">
      <b>"Current"</b>
      " should fade slowly. A small step may be a house service. A fall of {jolt_fall_percent}% at once, or a leap up, is another line."
    </li>
    <li class="depth">
      <b>"Depth"</b> " should change gently. A jump of {jolt_depth} cm is another line."
    </li>
    <li class="signal"><b>"Signal"</b> " proves nothing. The wrong pipe can be the strong one."</li>
    <li class="in-doubt">
      <b>"Sweep"</b>
      " when in doubt, and look for a second peak, or for where the pointer's current and depth change. Compare them with your last good dot, and peg the cable."
    </li>
  </ul>
  <div class="lists">
    <FlagList/>
    <SweepList/>
  </div>
  <footer>
    <small role="status">
      if session.is_at_end {
        "That's the end. Rewind to check your flags, or dig in."
      } else {
        "The street opens at the end of the walk."
      }
    </small>
    <button class="primary" disabled={not session.is_at_end} on.click={session.peel_back()}>
      <Icon name={icons.shovel}/>"Peel back the street"
    </button>
  </footer>
}

view FlagList() {
  <section class="flags" tabindex="-1" aria-label="Your flags">
    <h3>"Your flags"</h3>
    if session.sight.flags.is_empty() {
      <p class="muted">"None yet. A street may need several, or none at all."</p>
    }
    <ul>
      for index, meter in session.sight.flags key meter {
        <li>
          <button class="ghost" on.click={session.go_to(meter)}>
            "Flag {index + 1} at {meter} m"
          </button>
          <button
            class="ghost icon"
            aria-label="Pull the flag at {meter} m"
            data-tip="Pull this flag"
            on.click={session.pull_flag(meter)}
          >
            <Icon name={icons.x}/>
          </button>
        </li>
      }
    </ul>
  </section>
}
