// The likely callers, and below them the rest of the key.
import icons { Icon }
import viewport
import ./asking
import ./diagram
import ./editor
import ./made_up
import ./name_tag { NameTag }
import ./outlook { Place }
import ./play_button { PlayButton }
import ./ranking { Candidate }
import ./rhythm { Rhythm }
import ./session
import ./speaker
import ./strip { Pair }
import ./verdict { Verdict }
import ./wording

// More than these would run together.
live taps_to_a_line = if viewport.width < 640 { 12 } else { 24 }

pub view Findings(tapped: Rhythm) {
  live ruled_out = session.shown.ruled_out
  live distant = session.shown.distant

  <section class="findings" aria-label="Who it might be">
    if session.shown.verdict is some(found) { <Summary found={found} tapped={tapped}/> }
    <ol class="likely">
      for place in session.shown.places key place.candidate.caller.id {
        <Likely place={place} tapped={tapped}/>
      }
    </ol>
    if not @ruled_out.is_empty() {
      <details class="ruled-out" open>
        <summary>"Ruled out by your answers ({@ruled_out.size})"</summary>
        <Others candidates={@ruled_out} tapped={tapped}/>
      </details>
    }
    if not @distant.is_empty() {
      <details class="distant" open={@distant.size == session.candidates.size}>
        <summary>"A different rhythm ({@distant.size})"</summary>
        <Others candidates={@distant} tapped={tapped}/>
      </details>
    }
  </section>
}

view Summary(found: Verdict, tapped: Rhythm) {
  // A screen reader is told the verdict after the take, so that it doesn't talk over the call.
  <hgroup class="verdict" role="status" aria-busy={session.recording.is_under_way()}>
    <h2>{wording.headline(found.conclusion)}</h2>
    <p>{wording.detail(found.conclusion)}</p>
    if wording.advice(found) is some(advice) { <p class="advice">{advice}</p> }
  </hgroup>
  if found.can_be_added {
    <button
      class="add"
      on.click={
        session.finish_take()
        editor.add(rhythm: copy tapped, heard: session.heard)
      }
    >
      <Icon name={icons.plus}/>"Add this call to the key"
    </button>
  }
}

view Likely(place: Place, tapped: Rhythm) {
  Place { candidate, rank, is_tied } = place

  <li class="panel" class.first={rank == 1}>
    <span class="rank">
      if is_tied { "Joint {rank}" } else { "No. {rank}" }
    </span>
    <Comparison candidate={candidate} tapped={tapped}/>
    <Workings candidate={candidate} tapped={tapped}/>
    <ListenFor candidate={candidate}/>
  </li>
}

view Others(candidates: [Candidate], tapped: Rhythm) {
  <ul>
    for candidate in candidates key candidate.caller.id {
      <li class="other">
        <Comparison candidate={candidate} tapped={tapped}/>
        if candidate.is_close() {
          <p class="reason">{wording.conflict_note(candidate, session.heard)}</p>
        }
      </li>
    }
  </ul>
}

view Comparison(candidate: Candidate, tapped: Rhythm) {
  caller = candidate.caller
  call = caller.call()
  drawn = diagram.side_by_side(tapped, call, candidate.shape).wrapped(@taps_to_a_line)

  <div class="heading">
    <NameTag caller={caller}/>
    <p class="score"><b>{candidate.shape.score}</b>" shape"</p>
    <PlayButton caller={caller} on.play={session.finish_take()}/>
  </div>
  <Pair
    drawn={drawn}
    label={wording.drawing_label(candidate, tapped.size())}
    sounding={speaker.sounding_note(caller.id)
      .map(note => diagram.lit_by(note, call, candidate.shape.reading, drawn.theirs.size))}
  />
}

// What went into the score and the rank.
view Workings(candidate: Candidate, tapped: Rhythm) {
  <ul class="workings">
    <li>"Spacing {candidate.shape.fit.spacing}"</li>
    <li>"Acceleration {candidate.shape.fit.acceleration}"</li>
    if wording.reading_note(candidate, tapped.size()) is some(note) { <li>{note}</li> }
    if made_up.mark(candidate.caller) is some(mark) { <li>{mark.label}</li> }
    if wording.slip_note(candidate.shape.slip) is some(note) { <li class="caveat">{note}</li> }
    if candidate.drawn_pace is some(found) {
      <li class="caveat">{wording.doubt_note(:drawn_off_pace(found))}</li>
    }
    if candidate.is_out_of_hours(session.heard) {
      <li class="caveat">{wording.hour_note(candidate)}</li>
    }
  </ul>
}

view ListenFor(candidate: Candidate) {
  caller = candidate.caller
  contrast = asking.contrast(candidate, session.likely, session.answers)

  if contrast is none and caller.tip.is_blank() { return }

  <div class="listen">
    <h3><Icon name={icons.ear}/>"Listen for next"</h3>
    if contrast is some(found) { <p class="contrast">{wording.contrast_note(found)}</p> }
    if not caller.tip.is_blank() {
      <p class="tip">
        {caller.tip}
        if not caller.guide.is_blank() { <cite>" – {caller.guide}"</cite> }
      </p>
    }
  </div>
}
