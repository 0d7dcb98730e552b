// The side panel after the reveal.
import ../rules/flag_notes { Note, notes_on, summary }
import ../rules/peg_notes { Finding, findings_on, tally_sentence }
import ../rules/gauges { Gauge }
import ../rules/flag_verdicts { report_on }
import ../rules/survey { Survey }
import ../session
import ./cutaway { Cutaway }
import ./sweep_list { SweepList }

table praise(stars: Int) -> Str {
  3    => "Spot on!"
  2    => "Nearly there"
  else => "Worth another walk"
}

pub view Debrief(survey: Survey) {
  live report = report_on(survey, session.sight.flags)
  live stars = @report.stars()

  <header tabindex="-1" id="debrief">
    <h2>{praise(@stars)}</h2>
    <span class="stars" role="img" aria-label="{@stars} of 3 stars">
      {"★".repeat(@stars)}{"☆".repeat(3 - @stars)}
    </span>
    <p class="summary">
      {summary(@report)}
      if tally_sentence(survey, session.sight.sweeps) is some(sentence) { " {sentence}" }
    </p>
    <button class="small" on.click={session.start_over()}>"Walk it again"</button>
  </header>
  if @report.traps.is_empty() {
    <p>
      "A cable can bend, and its signal can fade, with nothing wrong. Neither the current nor the depth ever jolted here, so the paint deserved your trust."
    </p>
  }
  <ol>
    for index, note in notes_on(survey, @report) key index { <NoteCard note={note}/> }
    for index, finding in findings_on(survey, session.sight.sweeps) key index {
      <FindingCard finding={finding}/>
    }
  </ol>
  <SweepList/>
  <Cutaway survey={survey} meter={session.sight.position}/>
}

view NoteCard(note: Note) {
  <li class="note tone-{note.tone.name}" class.here={session.sight.position == note.meter}>
    <div class="heading">
      <h3>
        if note.flag is some(number) { "Flag {number}: {note.title}" } else { {note.title} }
      </h3>
      <button class="small" on.click={session.go_to(note.meter)}>"Go to {note.meter} m"</button>
    </div>
    <p class="seen">{note.seen}</p>
    <dl>
      for gauge in Gauge.all {
        <div>
          <dt>{gauge.label}</dt>
          <dd>
            "{gauge.figure(note.evidence.before)} " <b>"→ {gauge.figure(note.evidence.after)}"</b>
          </dd>
        </div>
      }
    </dl>
    <p class="buried">{note.buried}</p>
  </li>
}

view FindingCard(finding: Finding) {
  <li class="finding tone-{finding.tone.name}" class.here={session.sight.position == finding.meter}>
    <div class="heading">
      <h3>{finding.title}</h3>
      <button class="small" on.click={session.go_to_sweep(finding.meter)}>
        "Go to {finding.meter} m"
      </button>
    </div>
    <p>{finding.text}</p>
    if finding.reading is some(reading) {
      <dl>
        for gauge in Gauge.all {
          <div><dt>{gauge.label}</dt><dd><b>{gauge.figure(reading)}</b></dd></div>
        }
      </dl>
    }
  </li>
}
