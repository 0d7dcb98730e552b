// How the model and the judging work, and the keys.
import icons { Icon }
import widgets/dialog
import widgets/shortcuts
import ./keys
import ./rules/flag_verdicts { grace }
import ./rules/peg_verdicts { clear_gap, peg_reach }
import ./rules/sweep { sweeps_per_walk }
import ./session

pub view Help() {
  var is_open = false

  fn open() {
    session.pause()
    @is_open = true
  }

  <button class="ghost" on.click={open()}><Icon name={icons.info}/>"Help"</button>
  if @is_open {
    <dialog.Dialog aria-label="How it works" style.width="40rem" on.close={@is_open = false}>
      <div class="stack">
        // With the focus on Close, a small window would open this scrolled to its end.
        <h2 tabindex="-1" autofocus style.outline="none">"How it works"</h2>
        <p>
          "A transmitter sends current down the cable. The soil takes a little, and a joint or a nearby metal pipe can take a lot. "
          "A shallow line sounds louder than a deep one, and the receiver reads whichever is loudest. "
          "It's a simplified model, and real ground is messier."
        </p>
        <p>
          "For three stars, flag each trap no more than {grace} m after it begins, and plant no flag on good paint whose readings were calm. "
          "You can rewind as often as you like."
        </p>
        <p>
          "A sweep reads right across the pavement, and a walk has {sweeps_per_walk}. "
          "Move the pointer by dragging or with the arrow keys. Another line may show as a second peak, but often doesn't, so watch for where the pointer's current and depth change. "
          "Compare them with your last good dot. "
          "Then peg the cable. A peg within {peg_reach} cm finds it, once the paint is over {clear_gap} cm astray. Pegs don't change your stars."
        </p>
        <p>
          "Undo takes back your last change to a flag or a peg, until the street is peeled back. "
          "A sweep can't be taken back, so when Undo comes to one it only says so. Press it again for the change before that."
        </p>
        <shortcuts.Sheet commands={keys.commands}/>
        <button on.click={@is_open = false}>"Close"</button>
      </div>
    </dialog.Dialog>
  }
}
