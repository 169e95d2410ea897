// The trainee's screen, with the pad on one side and the callers on the other.
import icons { Icon }
import ./findings { Findings }
import ./footing
import ./pad { Pad }
import ./practice { Practice }
import ./questions { Questions }
import ./recording { Recording }
import ./session
import ./welcome { Shapes, Welcome }

live keeper = footing.keeper(session.recording, ".identify", "html", on.tap: session.tap(value))

// Tap again and New call go back to the first screen, which needn't wait to be let go.
live kept = if session.recording == Recording() { none } else { @keeper.footing }

pub view Identify() {
  <div
    class="identify"
    tabindex="-1"
    style.min-height="{@kept?.height else 0.0}px"
    on.keydown={catch_space(event)}
  >
    <div class="column" style.--pad-in-area="{@kept?.pad_in_area else 0.0}px">
      <Post/>
    </div>
    if session.tapped is some(tapped) { <Findings tapped={tapped}/> } else { <Welcome/> <Shapes/> }
  </div>
}

view Post() {
  <section
    class="post"
    class.practicing={session.puzzle is not none}
    class.kept-still={@kept is not none}
    style.--pad-in-window="{@kept?.pad_in_window else 0.0}px"
    aria-label="What you heard"
  >
    <Pad
      id="pad"
      recording={session.recording}
      hour={session.sky}
      on.tap={@keeper.tap(value)}
      on.finish={session.finish_take()}
    >
      if session.has_begun { <PadButtons/> }
    </Pad>
    <KeptTime/>
    if session.puzzle is some(puzzle) { <Practice puzzle={puzzle}/> }
    if session.tapped is not none { <Questions/> }
  </section>
}

// Until there are callers to scroll through, Space is a tap unless a control has the focus. A click
// on this screen's words gives the screen the focus, and one outside it leaves that to the page. So
// both call this, and each takes only a key that was aimed at itself.
pub fn catch_space(event: KeyEvent) {
  if event.key != " " or not event.target_is_self or session.tapped is not none { return }
  event.prevent_default()
  @keeper.tap(pad.milliseconds(event.time_stamp))
  pad.focus_in_place("pad")
}

view KeptTime() {
  var was_pointed_at = false

  fn change(is_ticked: Bool) {
    session.set_kept_time(is_ticked)

    // After a click, Space is meant as a tap, and would untick the box if that kept the focus.
    if @was_pointed_at { pad.focus_in_place("pad") }
  }

  <label class="kept-time" on.pointerdown={@was_pointed_at = true}>
    <input
      type="checkbox"
      autocomplete="off"
      checked={session.kept_time}
      on.keydown={@was_pointed_at = false}
      on.change={change(checked)}
    />
    "I kept time with the call"
  </label>
}

view PadButtons() {
  <div class="row pad-buttons">
    <button
      class="ghost"
      on.click={
        session.clear_taps()
        pad.focus_and_scroll_to("pad")
      }
    >
      <Icon name={icons.rotate_ccw}/>"Tap again"
    </button>
    <button
      on.click={
        session.start_over()
        pad.focus_and_scroll_to("pad")
      }
    >
      <Icon name={icons.plus}/>"New call"
    </button>
  </div>
}
