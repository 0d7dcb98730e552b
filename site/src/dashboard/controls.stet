// The slider and buttons that move the replay.
import icons { Icon }
import ../keys
import ../rules/layout { street_length }
import ../session { Pace }
import ./logbook { Logbook }
import ./speaker { Speaker }

pub view Controls() {
  position = Int(session.sight.position)

  <div class="timeline">
    <p class="position"><b>"{position}"</b> " of {street_length} m"</p>
    <input
      type="range"
      aria-label="Position"
      aria-valuetext="{position} meters"
      min="0"
      max={street_length}
      value={position}
      on.input={session.go_to(value)}
    />
  </div>
  <div class="buttons">
    <PlayButton/>
    <MoveButton label="Rewind to the start" to={0}><Icon name={icons.skip_back}/></MoveButton>
    <MoveButton label="Back 1 m" to={position - 1}><Icon name={icons.chevron_left}/></MoveButton>
    <MoveButton label="Forward 1 m" to={position + 1}>
      <Icon name={icons.chevron_right}/>
    </MoveButton>
    <MoveButton label="Skip to the end" to={street_length}>
      <Icon name={icons.skip_forward}/>
    </MoveButton>
    <select
      aria-label="Pace"
      value={session.pace}
      on.change={session.set_pace(value)}
      on.keydown={keys.press_in_menu(event)}
    >
      for pace in Pace.all { <option value={pace.name}>{pace.label}</option> }
    </select>
    <Speaker class="icon"/>
    <Logbook class="icon" sight={session.sight}/>
    <SweepButton/>
    <button class="plant" disabled={session.is_revealed} on.click={session.plant_flag()}>
      <Icon name={icons.flag}/>"Plant a flag"
    </button>
    <button class="undo" disabled={not session.can_undo} on.click={session.undo()}>"Undo"</button>
  </div>
}

view PlayButton() {
  <button class="play" on.click={session.play_or_pause()}>
    <Icon name={if session.is_playing { icons.pause } else { icons.play }}/>
    if session.is_playing { "Pause" } else if session.is_at_end { "Replay" } else { "Play" }
  </button>
}

view SweepButton() {
  <button
    class="take-sweep"
    aria-label="Sweep"
    aria-describedby="sweeps-left"
    disabled={not session.can_sweep}
    on.click={session.sweep()}
  >
    "Sweep" <small id="sweeps-left">"{session.sight.sweeps_left()} left"</small>
  </button>
}

view MoveButton(label: Str, to: Int, children: view()) {
  <button class="icon" aria-label={label} data-tip={label} on.click={session.go_to(to)}>
    children()
  </button>
}
