// The card that plays a mystery call, and then says who it was.
import icons { Icon }
import ./library
import ./mystery { Mystery }
import ./pad
import ./session
import ./speaker

// The speaker knows it by this name, so that the caller's own drawing doesn't light up and tell.
const source = "the mystery call"

pub fn begin() {
  session.set_mystery(mystery.pick(library.callers, session.puzzle, Random.below(1_000_000)))
  play()
}

fn play() {
  puzzle = session.puzzle else return
  speaker.play(puzzle.caller, source)
  pad.focus_and_scroll_to("pad")
}

pub view Practice(puzzle: Mystery) {
  <section class="panel practice" aria-label="Mystery call" tabindex="-1">
    <span class="beacon" class.lit={speaker.sounding_note(source) is not none}>
      <Icon name={icons.audio_lines}/>
    </span>
    <div role="status">
      if puzzle.is_revealed {
        <h2>"It was the {puzzle.caller.name}"</h2>
        <p>{puzzle.outcome(session.candidates, session.heard)}</p>
      } else {
        <h2>"Mystery call"</h2>
        <p>{puzzle.scene.map(clue => clue.label).join(" · ")}</p>
      }
    </div>
    <div class="row">
      <button
        class="small"
        on.click={
          session.finish_take()
          play()
        }
      >
        "Play it again"
      </button>
      if puzzle.is_revealed {
        <button class="small primary" on.click={begin()}>"Another"</button>
      } else {
        <button class="small primary" on.click={session.reveal_mystery()}>"Who was it?"</button>
      }
    </div>
  </section>
}
