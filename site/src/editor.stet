// The dialog in which a senior guide enters a caller, or changes one.
import page
import router
import widgets/dialog
import ./caller { Caller, Kind, Voice }
import ./clues { Clue, Question }
import ./draft { Draft }
import ./footing
import ./library
import ./made_up { Mark }
import ./pad { Pad }
import ./play_button { PlayButton }
import ./recording { Recording }
import ./rhythm { Rhythm }
import ./speaker
import ./strip { Phrase }
import ./wording

// What the form starts from: the key's entry that was opened, if any, and the draft made of that.
data Start { opened: Caller?, first_draft: Draft }

var start: Start? = none

pub fn add(rhythm: Rhythm? = none, heard: List<Clue> = []) {
  first_draft = Draft { id: page.uuid(), recording: Recording(rhythm: rhythm), clues: heard }
  @start = Start { opened: none, first_draft }
}

pub fn change(opened: Caller) { @start = Start { opened, first_draft: draft.of(opened) } }

fn close() {
  speaker.stop()
  @start = none
}

pub view Editor() {
  if @start is some(start) {
    <Form key={start.first_draft.id} opened={start.opened} first_draft={start.first_draft}/>
  }
}

view Form(opened: Caller?, first_draft: Draft) {
  var draft = first_draft
  var has_tried_saving = false
  var has_failed = false
  live keeper =
    footing.keeper(@draft.recording, ".editor form", ".editor", on.tap: @draft.recording.tap(value))
  live title = if opened is none { "Add a caller" } else { "Edit {first_draft.name}" }

  // Leaving asks about anything that she has typed or tapped, even if it couldn't be saved.
  live is_touched = @draft != first_draft

  // Save goes only by the caller that the form makes, which stray taps and spaces don't change. So
  // a form that's been touched may still stand for the very entry that was opened, and then a
  // sample stays a sample.
  live unchanged_entry = if @draft.finished() == first_draft.finished() { opened } else { none }

  // It's the mark that Save would give.
  live mark = if (@unchanged_entry else @draft.preview()) is some(caller) {
    made_up.mark(caller)
  } else {
    none
  }

  task guard_changes {
    run while @is_touched

    await router.ask_before_leaving("Leave without saving this caller?")
  }

  fn save() {
    @has_tried_saving = true
    finished = @draft.finished() else return
    outcome = await library.save(@unchanged_entry else finished, opened)
    @has_failed = outcome == :failed
    if outcome == :done { close() }
  }

  action cancel() {
    skip if running

    if not @is_touched
        or await dialog.confirm(
          "Discard your changes?",
          accept: "Discard",
          decline: "Keep editing",
          is_destructive: true,
        ) {
      close()
    }
  }

  <dialog.Dialog class="editor" aria-label={@title} on.close={cancel()}>
    <form
      style.min-height="{@keeper.footing?.height else 0.0}px"
      on.submit={await save()}
      on.input={@draft.recording.finish()}
    >
      <h2>{@title}</h2>
      <div class="halves">
        <Sound draft={edit @draft} on.tap={@keeper.tap(value)}/>
        <Facts draft={edit @draft} mark={@mark}/>
      </div>
      <footer>
        if @has_tried_saving and @draft.problem() is some(problem) {
          <p class="danger problem" role="alert">{problem}</p>
        } else if @has_failed {
          <p class="danger problem" role="alert">"It couldn't be saved. The device may be full."</p>
        }
        <button type="button" on.click={cancel()}>"Cancel"</button>
        <button class="primary">"Save"</button>
      </footer>
    </form>
  </dialog.Dialog>
}

view Sound(edit draft: Draft, on.tap: Int) {
  <div class="half">
    <Pad
      id="pattern-pad"
      recording={@draft.recording}
      hour={@draft.clues.first_where(clue => clue.question == :hour) else :dawn}
      asks_for_true_speed={true}
      on.tap={on.tap(value)}
      on.finish={@draft.recording.finish()}
    >
      <div class="row playback">
        <label>
          "Played as"
          <select value={edit @draft.voice}>
            for voice in Voice.all { <option value={voice.name}>{voice.label}</option> }
          </select>
        </label>
        if @draft.preview() is some(preview) {
          <PlayButton caller={preview} on.play={@draft.recording.finish()}/>
        }
        if @draft.recording.rhythm is not none {
          <button
            type="button"
            on.click={
              @draft.recording = Recording()
              pad.focus_and_scroll_to("pattern-pad")
            }
          >
            "Clear the taps"
          </button>
        }
      </div>
    </Pad>
    <Repeats draft={edit @draft}/>
    <p class="muted">
      "Tick every answer that a trainee might give. If you tick none for a question, any answer fits."
    </p>
    for question in Question.all { <Ticks question={question} draft={edit @draft}/> }
  </div>
}

view Repeats(edit draft: Draft) {
  live phrase = if @draft.preview() is some(preview) { preview.call().phrase } else { [] }

  <div class="repeats">
    <label for="repeats-every">"Goes on repeating every"</label>
    <input
      id="repeats-every"
      inputmode="numeric"
      autocomplete="off"
      aria-describedby="repeats-unit"
      value={edit @draft.repeats_every}
    />
    <span id="repeats-unit">"notes"</span>
    <div class="phrase">
      if @phrase.is_empty() {
        <span class="muted">"Leave it blank if the call ends."</span>
      } else {
        <Phrase gaps={@phrase}/>
      }
    </div>
  </div>
}

view Ticks(question: Question, edit draft: Draft) {
  <div class="ticks" role="group" aria-label={question.label}>
    <b>{question.label}</b>
    <div>
      for clue in question.clues() {
        <label>
          <input
            type="checkbox"
            checked={@draft.clues.has(clue)}
            on.change={@draft.tick(clue, checked)}
          />
          {clue.label}
        </label>
      }
    </div>
  </div>
}

view Facts(edit draft: Draft, mark: Mark?) {
  // Only the rhythm and the clues are read, so typing doesn't compare the whole key again.
  live heard = Draft { id: @draft.id, recording: @draft.recording, clues: @draft.clues }
  live lookalikes = @heard.lookalikes(library.callers)

  <div class="half">
    if mark is some(shown) {
      <p class="alert warning">
        <span><b>{shown.label}</b>": the timing is invented. Retap it from the real call."</span>
      </p>
    }
    <label>"Name" <input maxlength="80" value={edit @draft.name}/></label>
    <label>"Scientific name" <input maxlength="80" value={edit @draft.species}/></label>
    <label>
      "Kind of animal"
      <select value={edit @draft.kind}>
        for kind in Kind.all { <option value={kind.name}>{kind.label}</option> }
      </select>
    </label>
    <label>"What to listen for next" <textarea rows="3" value={edit @draft.tip}></textarea></label>
    <label>"Your name" <input maxlength="80" value={edit @draft.guide}/></label>
    if not @lookalikes.is_empty() {
      <p class="alert warning lookalikes">
        "A trainee could take this for the {wording.listed(@lookalikes, "or")}. Tick what sets it apart, or say what to listen for."
      </p>
    }
  </div>
}
