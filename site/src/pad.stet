// The pad that a rhythm is tapped on, by a finger, a mouse, Space or Enter.
import browser
import ./clues { Clue }
import ./recording { Recording, longest_gap }
import ./rhythm { fewest_taps, most_taps }
import ./strip { Strip }

// A ring that spreads from a press. Its place is in percent of the pad.
data Ripple { key id: Int, x: F64, y: F64 }

const most_ripples = 6

// A finger or a pen that's on the pad, and is a tap unless it swipes. It landed at this place in
// the window.
data Finger { id: Int, x: F64, y: F64, landed_at: F64 }

// A finger that gets further than this many pixels from where it landed is swiping. That's also
// where Chromium on a computer starts to scroll.
const longest_slide = 15.0

// The sky behind the forest is that of `hour`. `on.tap` is sent the time in milliseconds, which for
// a finger is when it landed, though that's only sent as it lifts. `on.finish` hears of a long
// pause or of Done. `children` are controls that share Done's row.
pub view Pad(
  id: HtmlName,
  recording: Recording,
  hour: Clue,
  children: view(),
  on.tap: Int,
  on.finish,
  asks_for_true_speed: Bool = false,
) {
  var ripples: List<Ripple> = []
  var presses = 0
  var fingers: List<Finger> = []
  var lifted_at = 0

  task wait_for_pause {
    run while recording.is_under_way()
    restart on recording.pressed_at

    // The pause began as the last finger landed, and one that's down now may yet be a tap in time.
    held_for = max(0, @lifted_at - recording.pressed_at)
    await sleep(Duration.from_ms(longest_gap + 1 - held_for))
    await until @fingers.is_empty()

    // Done is about to go, and mustn't take the focus with it.
    if document.active_element?.id == "{id}-done" { focus_in_place(id) }
    await on.finish()
  }

  fn finish() {
    focus_in_place(id)
    on.finish()
  }

  fn ripple_from(x: F64, y: F64) {
    @presses += 1
    @ripples.push(Ripple { id: @presses, x, y })
    if @ripples.size > most_ripples { _ = @ripples.remove(0) }
  }

  // The event's own time is used, since a slow phone may run the handler late.
  fn press(time_stamp: F64) {
    ripple_from(50.0, 40.0)
    on.tap(milliseconds(time_stamp))
  }

  fn press_at(event: PointerEvent) {
    if event.button != 0 { return }
    ripple_from(percent(event.x, event.width), percent(event.y, event.height))
    if not event.touch and not event.pen { return on.tap(milliseconds(event.time_stamp)) }
    @fingers.push(Finger {
      id: event.id,
      x: event.client_x,
      y: event.client_y,
      landed_at: event.time_stamp,
    })
  }

  fn forget(event: PointerEvent) { @fingers.retain(finger => finger.id != event.id) }

  fn slide(event: PointerEvent) {
    if @fingers.any(finger => finger.id == event.id and finger.has_swiped(event)) { forget(event) }
  }

  fn lift(event: PointerEvent) {
    finger = @fingers.first_where(it => it.id == event.id) else return
    forget(event)
    if finger.has_swiped(event) { return }
    @lifted_at = milliseconds(event.time_stamp)
    on.tap(milliseconds(finger.landed_at))
  }

  fn press_key(event: KeyEvent) {
    if event.key != " " and event.key != "Enter" { return }
    event.prevent_default()
    if not event.repeat { press(event.time_stamp) }
  }

  <div class="pad-and-controls">
    // A screen reader's press is a click with no pointer behind it, which has a count of 0.
    // The browser cancels a finger as it starts to scroll, or if a long press opens a menu.
    <button
      type="button"
      id={id}
      class="plain pad {hour.name}"
      class.under-way={recording.is_under_way()}
      aria-label="Tap the rhythm"
      aria-describedby="{id}-status"
      autofocus
      on.pointerdown={press_at(event)}
      on.pointermove={slide(event)}
      on.pointerup={lift(event)}
      on.pointercancel={forget(event)}
      on.contextmenu={if not @fingers.is_empty() { event.prevent_default() }}
      on.keydown={press_key(event)}
      on.click={if event.click_count == 0 { press(event.time_stamp) }}
    >
      for ripple in @ripples {
        <span class="ripple" style.left="{ripple.x}%" style.top="{ripple.y}%"></span>
      }
      <span class="words" id="{id}-status">
        (title, hint) = words(recording, asks_for_true_speed)
        <strong>{title}</strong>
        <span>{hint}</span>
      </span>
      <span class="taps">
        if recording.is_under_way() {
          <Strip times={recording.taps} label="Your taps so far"/>
        } else if recording.rhythm is some(rhythm) {
          <Strip times={rhythm.taps} label="Your taps"/>
        }
      </span>
      if recording.is_under_way() {
        <span
          class="fuse"
          key={recording.pressed_at}
          style.animation-duration="{longest_gap}ms"
        ></span>
      }
    </button>
    <div class="below">
      <div class="done">
        if recording.is_under_way() {
          <button type="button" id="{id}-done" class="primary" on.click={finish()}>"Done"</button>
        }
      </div>
      children()
    </div>
  </div>
}

fn Finger.has_swiped(self, event: PointerEvent) -> Bool {
  (event.client_x - @x).hypot(event.client_y - @y) > longest_slide
}

// This is for a control that invites a new take, so she needs to see all of the pad.
pub fn focus_and_scroll_to(id: HtmlName) { Window.focus(id) }

// This is for when her finger or her eye is already on the pad, which mustn't move even if it's
// partly out of sight.
pub fn focus_in_place(id: HtmlName) {
  pad = document.get_element_by_id(id) else panic("the pad is drawn")
  pad.focus(prevent_scroll: true)
}

pub fn milliseconds(time_stamp: F64) -> Int {
  time_stamp.round().to_int() else panic("an event has a time")
}

fn percent(part: F64, whole: F64) -> F64 { 100.0 * part / max(whole, 1.0) }

fn words(recording: Recording, asks_for_true_speed: Bool) -> (Text, Text) {
  count = recording.taps.size
  if recording.is_full() {
    return ("{most_taps} taps", "That's as many as the key can use. Press Done when the call ends.")
  }

  if count >= fewest_taps {
    return ("{count} taps", "Keep going, and press Done when the call ends.")
  }

  if count > 0 { return (count.with_noun("tap", "taps"), "Keep going…") }

  speed = if asks_for_true_speed { ", at the animal's own speed" } else { "" }
  match recording.rhythm {
    some(rhythm) => ("{rhythm.size()} taps", "Tap here to try it again{speed}.")
    none if recording.was_too_short =>
      ("Tap the call here", "It takes at least {fewest_taps} taps.")
    none => ("Tap the call here", "One tap for each note{speed}.")
  }
}
