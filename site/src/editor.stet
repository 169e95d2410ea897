// The dialog in which a senior guide enters a caller, or changes one.
import page
import router
import widgets/dialog
import widgets/toasts
import ./caller { Caller, Kind, Voice }
import ./clues { Clue, Question }
import ./draft { Draft }
import ./footing
import ./library
import ./made_up { Mark }
import ./pad { Pad }
import ./play_button { PlayButton }
import ./recording { Recording }
import ./rhythm { Rhythm }
import ./speaker
import ./strip { Phrase }
import ./wording

// The draft as it was when the dialog opened, and the key's entry that it was made from, if any.
data Opening { original: Draft, source: Caller? }

var opening: Opening? = none

pub fn add(rhythm: Rhythm? = none, heard: List<Clue> = []) {
  original = Draft { id: page.uuid(), recording: Recording(rhythm: rhythm), clues: heard }
  @opening = Opening { original, source: none }
}

pub fn change(caller: Caller) {
  @opening = Opening { original: draft.of(caller), source: caller }
}

fn close() {
  speaker.stop()
  @opening = none
}

pub view Editor() {
  if @opening is some(opened) {
    <Form key={opened.original.id} original={opened.original} source={opened.source}/>
  }
}

view Form(original: Draft, source: Caller?) {
  var entry = original
  var has_tried_saving = false
  var has_failed = false
  live keeper =
    footing.keeper(@entry.recording, ".editor form", ".editor", on.tap: @entry.recording.tap(value))
  live title = if source is none { "Add a caller" } else { "Edit {original.name}" }
  live is_changed = source is none or original.finished() != @entry.finished()

  // The caller as Save would leave it. An untouched sample stays a sample.
  live outcome = if @is_changed { @entry.preview() } else { source }
  live mark = if @outcome is some(caller) { made_up.mark(caller) } else { none }

  task guard_changes {
    run while @entry != original

    await router.ask_before_leaving("Leave without saving this caller?")
  }

  fn save() {
    @has_tried_saving = true
    caller = @entry.finished() else return
    attempt = if source is some(opened) and not @is_changed {
      library.put_back(opened)
    } else {
      await library.put(caller, source)
    }

    @has_failed = attempt == :failed
    if attempt == :done { toasts.show("Saved {caller.name}", kind: :success) }
    if attempt is :done | :needless { close() }
  }

  action cancel() {
    skip if running

    if @entry == original
        or await dialog.confirm(
          "Discard your changes?",
          accept: "Discard",
          decline: "Keep editing",
          is_destructive: true,
        ) {
      close()
    }
  }

  <dialog.Dialog class="editor" aria-label={@title} on.close={cancel()}>
    <form
      style.min-height="{@keeper.footing?.height else 0.0}px"
      on.submit={await save()}
      on.input={@entry.recording.finish()}
    >
      <h2>{@title}</h2>
      <div class="halves">
        <Sound entry={edit @entry} on.tap={@keeper.tap(value)}/>
        <Facts entry={edit @entry} mark={@mark}/>
      </div>
      <footer>
        if @has_tried_saving and @entry.problem() is some(problem) {
          <p class="danger problem" role="alert">{problem}</p>
        } else if @has_failed {
          <p class="danger problem" role="alert">"It couldn't be saved. The device may be full."</p>
        }
        <button type="button" on.click={cancel()}>"Cancel"</button>
        <button class="primary">"Save"</button>
      </footer>
    </form>
  </dialog.Dialog>
}

view Sound(edit entry: Draft, on.tap: Int) {
  <div class="half">
    <Pad
      id="pattern-pad"
      recording={@entry.recording}
      hour={@entry.clues.first_where(clue => clue.question == :hour) else :dawn}
      asks_for_true_speed={true}
      on.tap={on.tap(value)}
      on.finish={@entry.recording.finish()}
    >
      <div class="row playback">
        <label>
          "Played as"
          <select value={edit @entry.voice}>
            for voice in Voice.all { <option value={voice.name}>{voice.label}</option> }
          </select>
        </label>
        if @entry.preview() is some(preview) {
          <PlayButton caller={preview} on.play={@entry.recording.finish()}/>
        }
        if @entry.recording.rhythm is not none {
          <button
            type="button"
            on.click={
              @entry.recording = Recording()
              pad.focus_and_scroll_to("pattern-pad")
            }
          >
            "Clear the taps"
          </button>
        }
      </div>
    </Pad>
    <Repeats entry={edit @entry}/>
    <p class="muted">
      "Tick every answer that a trainee might give. If you tick none for a question, any answer fits."
    </p>
    for question in Question.all { <Ticks question={question} entry={edit @entry}/> }
  </div>
}

view Repeats(edit entry: Draft) {
  live phrase = if @entry.preview() is some(preview) { preview.call().phrase } else { [] }

  <div class="repeats">
    <label for="repeats-every">"Goes on repeating every"</label>
    <input
      id="repeats-every"
      inputmode="numeric"
      autocomplete="off"
      aria-describedby="repeats-unit"
      value={edit @entry.repeats_every}
    />
    <span id="repeats-unit">"notes"</span>
    <div class="phrase">
      if @phrase.is_empty() {
        <span class="muted">"Leave it blank if the call ends."</span>
      } else {
        <Phrase gaps={@phrase}/>
      }
    </div>
  </div>
}

view Ticks(question: Question, edit entry: Draft) {
  <div class="ticks" role="group" aria-label={question.label}>
    <b>{question.label}</b>
    <div>
      for clue in question.clues() {
        <label>
          <input
            type="checkbox"
            checked={@entry.clues.has(clue)}
            on.change={@entry.tick(clue, checked)}
          />
          {clue.label}
        </label>
      }
    </div>
  </div>
}

view Facts(edit entry: Draft, mark: Mark?) {
  // Only the rhythm and the clues are read, so typing doesn't compare the whole key again.
  live heard = Draft { id: @entry.id, recording: @entry.recording, clues: @entry.clues }
  live lookalikes = @heard.lookalikes(library.callers)

  <div class="half">
    if mark is some(shown) {
      <p class="alert warning">
        <span><b>{shown.label}</b>": the timing is invented. Retap it from the real call."</span>
      </p>
    }
    <label>"Name" <input maxlength="80" value={edit @entry.name}/></label>
    <label>"Scientific name" <input maxlength="80" value={edit @entry.species}/></label>
    <label>
      "Kind of animal"
      <select value={edit @entry.kind}>
        for kind in Kind.all { <option value={kind.name}>{kind.label}</option> }
      </select>
    </label>
    <label>"What to listen for next" <textarea rows="3" value={edit @entry.tip}></textarea></label>
    <label>"Your name" <input maxlength="80" value={edit @entry.guide}/></label>
    if not @lookalikes.is_empty() {
      <p class="alert warning lookalikes">
        "A trainee could take this for the {wording.listed(@lookalikes, "or")}. Tick what sets it apart, or say what to listen for."
      </p>
    }
  </div>
}
