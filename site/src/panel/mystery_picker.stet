// Chooses the mystery street, by chance or by a number that a whole crew can share.
import icons { Icon }
import ../rules/mystery { MysteryNumber, mystery_count }
import ../session

pub view MysteryPicker() {
  var typed: MysteryNumber? = session.mystery_number

  fn draw_another() {
    session.draw_mystery()
    @typed = session.mystery_number
  }

  <form on.submit={if @typed is some(number) { session.open_mystery(number) }}>
    <label for="mystery-number">"No."</label>
    <input id="mystery-number" inputmode="numeric" required value={edit @typed}/>
    <button>"Open"</button>
    <button type="button" on.click={draw_another()}><Icon name={icons.dices}/>"Another"</button>
    if @typed is none {
      <small class="danger" role="alert">"Pick a number from 1 to {mystery_count}."</small>
    }
  </form>
}
