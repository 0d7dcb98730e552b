// The page's state, and the only code that changes it.
import ./ground { new_walk }
import ./rules/layout { Meter, street_length }
import ./rules/mystery { MysteryNumber, mystery_count }
import ./rules/sweep { Place }
import ./rules/walk { Step, Walk }
import ./shield
import ./street_id { StreetId, StreetTab, street_tabs }
import ./undo_message

pub table Pace | label: Str | step_time: Duration {
  slow         | "Slow"     | 1200ms
  steady       | "Steady"   | 600ms
  brisk        | "Brisk"    | 300ms
}

pub var chosen_tab = street_tabs[0]
pub var mystery_number: MysteryNumber = Random.below(mystery_count) + 1
pub var pace = Pace.steady
pub var is_playing = false

// Each street that has been on a tab keeps its own walk, so a look at another loses nothing.
var walks = first_walks(@mystery_number)

pub live street = @chosen_tab.street(@mystery_number)
pub live sight = @walks[@street].sight()
pub live answer = @walks[@street].answer()
pub live is_revealed = @answer is not none
pub live can_sweep = @walks[@street].can_sweep()
pub live can_undo = @walks[@street].can_undo()
pub live is_at_end = @sight.position == street_length

fn first_walks(number: MysteryNumber) -> Map<StreetId, Walk> {
  Map.of(street_tabs.map(offered => offered.street(number)), id => (id, new_walk(id)))
}

// A step that changes nothing, such as F on a flag, leaves Undo's message.
fn apply(step: Step) {
  before = (@sight, @is_revealed)
  @walks[@street].apply(step)
  if (@sight, @is_revealed) != before { undo_message.hide() }
}

pub fn choose(wanted: StreetTab) {
  pause()
  if wanted != @chosen_tab { undo_message.hide() }
  @chosen_tab = wanted
}

pub fn open_mystery(number: MysteryNumber) {
  if number == @mystery_number { return }
  pause()
  undo_message.hide()
  id = StreetId.mystery(number)
  if not @walks.has(id) { @walks[id] = new_walk(id) }
  @mystery_number = number
}

pub fn draw_mystery() {
  seen = @walks.keys().filter_map(id => if id is :mystery(number) { number } else { none })
  numbers = numbers_to_draw(@mystery_number, seen)
  open_mystery(numbers[Random.below(numbers.size)])
}

// A street that she has seen may be peeled back already, so it's drawn only when none is new.
fn numbers_to_draw(open: MysteryNumber, seen: [MysteryNumber]) -> List<MysteryNumber> {
  others = List<MysteryNumber>
    .filled_by(mystery_count, index => index + 1)
    .filter(number => number != open)
  unseen = others.filter(number => not seen.has(number))
  if unseen.is_empty() { others } else { unseen }
}

// The clock decides only when she steps, and never what she reads.
task play {
  run while @is_playing
  restart on @pace

  while not @is_at_end {
    await sleep(@pace.step_time)
    apply(:go_to(@sight.position + 1))
  }

  pause()
}

pub fn pause() { @is_playing = false }

pub fn play_or_pause() {
  if @is_at_end { go_to(0) }
  @is_playing = not @is_playing
  undo_message.hide()
}

pub fn set_pace(wanted: Pace) { @pace = wanted }

// Moving by hand pauses the replay, so that the moment that she picked stays on the screen.
pub fn go_to(meter: Int) {
  pause()
  apply(:go_to(meter))
}

pub fn plant_flag() {
  pause()
  apply(:plant_flag)
}

pub fn pull_flag(meter: Meter) { apply(:pull_flag(meter)) }

pub fn sweep() {
  pause()
  apply(:sweep)
  turn_to_sweep()
}

pub fn go_to_sweep(meter: Meter) {
  go_to(meter)
  turn_to_sweep()
}

pub fn peg(place: Place) { apply(:peg(place)) }

// This disables the button that had the focus.
pub fn pull_peg() {
  apply(:pull_peg)
  turn_to_sweep()
}

// The arrow keys can then move the pointer. On a phone, the sweep may be off the screen.
fn turn_to_sweep() {
  if @sight.curve is none { return }
  shield.jump_to("sweep")

  // This comes second, or the browser would center the pointer and scroll the street away.
  Window.focus("pointer")
}

pub fn undo() {
  // Any press clears the last one's message, even if there's nothing left to undo.
  undo_message.hide()
  if not @can_undo { return }

  is_sweeps_turn = @walks[@street].is_sweeps_turn()
  pause()
  apply(:undo)
  if is_sweeps_turn { undo_message.show() }
}

pub fn peel_back() {
  apply(:peel_back)
  Window.focus("debrief")

  // On a phone the button is below the street, and she would miss the reveal.
  shield.jump_to("street")
}

pub fn start_over() {
  pause()
  @walks[@street].start_over()
}
