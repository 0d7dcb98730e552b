// The side panel after the reveal.
import ../gauge_list { GaugeList }
import ../rules/flag_notes { FlagNote, flag_notes_on, summary }
import ../rules/flag_verdicts { report_on }
import ../rules/layout { Meter }
import ../rules/peg_notes { PegNote, peg_notes_on, tally_sentence }
import ../rules/survey { Survey }
import ../rules/tone { Tone }
import ../session
import ./cutaway { Cutaway }
import ./sweep_list { SweepList }

table praise(stars: Int) -> Str {
  3    => "Spot on!"
  2    => "Nearly there"
  else => "Worth another walk"
}

pub view Debrief(survey: Survey) {
  live report = report_on(survey, session.sight.flags)
  live stars = @report.stars()

  <header tabindex="-1" id="debrief">
    <h2>{praise(@stars)}</h2>
    <span class="stars" role="img" aria-label="{@stars} of 3 stars">
      {"★".repeat(@stars)}{"☆".repeat(3 - @stars)}
    </span>
    <p class="summary">
      {summary(@report)}
      if tally_sentence(survey, session.sight.sweeps) is some(sentence) { " {sentence}" }
    </p>
    <button class="small" on.click={session.start_over()}>"Walk it again"</button>
  </header>
  if @report.traps.is_empty() {
    <p>
      "A cable can bend, and its signal can fade, with nothing wrong. Neither the current nor the depth ever jolted here, so the paint deserved your trust."
    </p>
  }
  <ol>
    for index, note in flag_notes_on(survey, @report) key index { <FlagNoteCard note={note}/> }
    for index, note in peg_notes_on(survey, session.sight.sweeps) key index {
      <PegNoteCard note={note}/>
    }
  </ol>
  <SweepList/>
  <Cutaway survey={survey} meter={session.sight.position}/>
}

view FlagNoteCard(note: FlagNote) {
  <NoteCard
    class="flag-note"
    title={if note.flag is some(number) { "Flag {number}: {note.title}" } else { note.title }}
    tone={note.tone}
    meter={note.meter}
    on.go={session.go_to(note.meter)}
  >
    <p class="seen">{note.seen}</p>
    <GaugeList class="figures">
      view figure(gauge) {
        "{gauge.figure(note.evidence.before)} " <b>"→ {gauge.figure(note.evidence.after)}"</b>
      }
    </GaugeList>
    <p class="buried">{note.buried}</p>
  </NoteCard>
}

view PegNoteCard(note: PegNote) {
  <NoteCard
    class="peg-note"
    title={note.title}
    tone={note.tone}
    meter={note.meter}
    on.go={session.go_to_sweep(note.meter)}
  >
    <p>{note.text}</p>
    if note.reading is some(reading) {
      <GaugeList class="figures">
        view figure(gauge) { <b>{gauge.figure(reading)}</b> }
      </GaugeList>
    }
  </NoteCard>
}

view NoteCard(title: Str, tone: Tone, meter: Meter, on.go, children: view(), ...li) {
  <li class="note tone-{tone.name}" class.here={session.sight.position == meter} ...>
    <div class="heading">
      <h3>{title}</h3>
      <button class="small" on.click={on.go()}>"Go to {meter} m"</button>
    </div>
    children()
  </li>
}
