// The page's state, and the only code that changes it.
import ./rules/layout { Meter, street_length }
import ./rules/streets { Street }
import ./rules/survey { Survey }
import ./rules/walk { Walk }

pub table Pace | label: Str | step_time: Duration {
  slow         | "Slow"     | 1200ms
  steady       | "Steady"   | 600ms
  brisk        | "Brisk"    | 300ms
}

pub var street = Street.marigold
pub var pace = Pace.steady
pub var is_playing = false
var current_walk = fresh_walk(:marigold)

pub live sight = @current_walk.sight()
pub live is_at_end = @current_walk.position == street_length

fn fresh_walk(chosen: Street) -> Walk {
  Walk(Survey.of_layout(chosen.lines()) else panic("the street is unfair"))
}

// The clock decides only when she steps, and never what she reads.
task play {
  run while @is_playing
  restart on @pace

  while not @is_at_end {
    await sleep(@pace.step_time)
    @current_walk.apply(:go_to(@current_walk.position + 1))
  }

  @is_playing = false
}

pub fn play_or_pause() {
  if @is_at_end { go_to(0) }
  @is_playing = not @is_playing
}

pub fn set_pace(chosen: Pace) { @pace = chosen }

// Moving by hand pauses the replay, so that the moment that she picked stays on the screen.
pub fn go_to(meter: Int) {
  @is_playing = false
  @current_walk.apply(:go_to(meter))
}

pub fn plant_flag() {
  @is_playing = false
  @current_walk.apply(:plant_flag)
}

pub fn pull_flag(meter: Meter) { @current_walk.apply(:pull_flag(meter)) }
