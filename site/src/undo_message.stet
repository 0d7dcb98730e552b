// Says why a press of Undo took nothing back.
import ./session

// The region is always there, so that a screen reader announces what appears in it. The key has it
// do so again for a second sweep in a row.
pub view UndoMessage() {
  <div class="undo-message" role="status">
    if session.refusals > 0 {
      <p key={session.refusals}>"A sweep can't be taken back."</p>
    }
  </div>
}
