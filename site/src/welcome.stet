// What's shown beside the pad until a rhythm has been tapped.
import icons { Icon }
import ./library
import ./name_tag { NameTag }
import ./pad
import ./play_button { PlayButton }
import ./practice
import ./session
import ./speaker
import ./strip { Strip }

const most_shapes = 4

pub view Welcome() {
  <section class="welcome">
    <hgroup>
      <h2>"Heard something that you can't see?"</h2>
      <p>"Most of the forest's animals stay hidden, but each has a rhythm of its own."</p>
    </hgroup>
    <ol class="steps">
      <li>
        <b>"Tap its rhythm."</b>
        " Use a finger or the space bar. Any speed will do, unless you tick that you kept time,"
        " which rules out callers that are much faster or slower. One slip is forgiven"
        " in any call whose notes are under ten seconds apart."
        " For a call that goes on and on, a dozen taps will do."
      </li>
      <li><b>"Answer a question or two"</b>" about pitch, place and hour."</li>
      <li><b>"See who it might be,"</b>" and what to listen for next."</li>
    </ol>
    <div class="row">
      if not library.callers.is_empty() {
        <button class="primary" on.click={practice.begin()}>
          <Icon name={icons.audio_lines}/>"Play me a mystery call"
        </button>
      }
      <button
        on.click={
          session.show_example()
          pad.focus_and_scroll_to("pad")
        }
      >
        <Icon name={icons.eye}/>"Show me an example"
      </button>
    </div>
  </section>
}

// A few callers from across the key. The samples are in families, so these all differ.
pub view Shapes() {
  live count = min(most_shapes, library.callers.size)
  live shown = List.filled_by(@count, i => library.callers[i * library.callers.size / @count])

  if @count == 0 { return }

  <section class="shapes">
    <h3>"Or play one of these, and tap it back"</h3>
    for caller in @shown {
      <div class="panel shape">
        <NameTag caller={caller}/>
        <Strip
          times={caller.pattern.taps}
          label="{caller.pattern.size()} notes"
          sounding={speaker.sounding_note(caller.id)}
        />
        <PlayButton
          caller={caller}
          on.play={
            session.finish_take()
            pad.focus_and_scroll_to("pad")
          }
        />
      </div>
    }
  </section>
}
