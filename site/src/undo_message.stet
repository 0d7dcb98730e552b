// Says why a press of Undo took nothing back. session.stet decides when it comes and goes.

var is_shown = false
var times_shown = 0

pub fn show() {
  @is_shown = true
  @times_shown += 1
}

pub fn hide() { @is_shown = false }

// The region is always there, so that a screen reader announces what appears in it. The key has it
// do so again for a second sweep in a row.
pub view UndoMessage() {
  <div class="undo-message" role="status">
    if @is_shown { <p key={@times_shown}>"A sweep can't be taken back."</p> }
  </div>
}
