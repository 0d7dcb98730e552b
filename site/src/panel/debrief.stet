// The side panel after the reveal.
import ../session

pub view Debrief() {
  <button on.click={session.start_over()}>"Walk it again"</button>
}
