// The side panel after the reveal.
import ../rules/flag_notes { FlagNote, flag_notes_on, summary }
import ../rules/peg_notes { PegNote, peg_notes_on, tally_sentence }
import ../rules/gauges { Gauge }
import ../rules/flag_verdicts { report_on }
import ../rules/survey { Survey }
import ../session
import ./cutaway { Cutaway }
import ./sweep_list { SweepList }

table praise(stars: Int) -> Str {
  3    => "Spot on!"
  2    => "Nearly there"
  else => "Worth another walk"
}

pub view Debrief(survey: Survey) {
  live report = report_on(survey, session.sight.flags)
  live stars = @report.stars()

  <header tabindex="-1" id="debrief">
    <h2>{praise(@stars)}</h2>
    <span class="stars" role="img" aria-label="{@stars} of 3 stars">
      {"★".repeat(@stars)}{"☆".repeat(3 - @stars)}
    </span>
    <p class="summary">
      {summary(@report)}
      if tally_sentence(survey, session.sight.sweeps) is some(sentence) { " {sentence}" }
    </p>
    <button class="small" on.click={session.start_over()}>"Walk it again"</button>
  </header>
  if @report.traps.is_empty() {
    <p>
      "A cable can bend, and its signal can fade, with nothing wrong. Neither the current nor the depth ever jolted here, so the paint deserved your trust."
    </p>
  }
  <ol>
    for index, note in flag_notes_on(survey, @report) key index { <FlagNoteCard note={note}/> }
    for index, note in peg_notes_on(survey, session.sight.sweeps) key index {
      <PegNoteCard note={note}/>
    }
  </ol>
  <SweepList/>
  <Cutaway survey={survey} meter={session.sight.position}/>
}

view FlagNoteCard(note: FlagNote) {
  <li class="flag-note tone-{note.tone.name}" class.here={session.sight.position == note.meter}>
    <div class="heading">
      <h3>
        if note.flag is some(number) { "Flag {number}: {note.title}" } else { {note.title} }
      </h3>
      <button class="small" on.click={session.go_to(note.meter)}>"Go to {note.meter} m"</button>
    </div>
    <p class="seen">{note.seen}</p>
    <dl>
      for gauge in Gauge.all {
        <div>
          <dt>{gauge.label}</dt>
          <dd>
            "{gauge.figure(note.evidence.before)} " <b>"→ {gauge.figure(note.evidence.after)}"</b>
          </dd>
        </div>
      }
    </dl>
    <p class="buried">{note.buried}</p>
  </li>
}

view PegNoteCard(note: PegNote) {
  <li class="peg-note tone-{note.tone.name}" class.here={session.sight.position == note.meter}>
    <div class="heading">
      <h3>{note.title}</h3>
      <button class="small" on.click={session.go_to_sweep(note.meter)}>
        "Go to {note.meter} m"
      </button>
    </div>
    <p>{note.text}</p>
    if note.reading is some(reading) {
      <dl>
        for gauge in Gauge.all {
          <div><dt>{gauge.label}</dt><dd><b>{gauge.figure(reading)}</b></dd></div>
        }
      </dl>
    }
  </li>
}
