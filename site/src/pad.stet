// The pad that a rhythm is tapped on, by a finger, a mouse, Space or Enter.
import browser
import ./clues { Clue }
import ./recording { Recording, longest_gap }
import ./rhythm { fewest_taps, most_taps }
import ./ripples { Ripples }
import ./strip { Strip }
import ./swipe

// The sky behind the forest is that of `hour`. `on.tap` is sent the time in milliseconds, which for
// a finger is when it landed, though that's only sent as it lifts. `on.finish` hears of a long
// pause or of Done. `children` are controls that share Done's row.
pub view Pad(
  id: HtmlName,
  recording: Recording,
  hour: Clue,
  children: view(),
  on.tap: Int,
  on.finish,
  asks_for_true_speed: Bool = false,
) {
  live pool = ripples.pool()
  live touches = swipe.touches(on.tap: tap(value))
  live _timer = pause_timer(recording, @touches, on.elapse: time_out())

  // An event's own time is used, since a slow phone may run the handler late.
  fn tap(time_stamp: F64) { on.tap(milliseconds(time_stamp)) }

  fn press_with_pointer(event: PointerEvent) {
    if event.button != 0 { return }
    @pool.start_under(event)
    if event.touch or event.pen { @touches.land(event) } else { tap(event.time_stamp) }
  }

  fn press_without_pointer(time_stamp: F64) {
    @pool.start_in_middle()
    tap(time_stamp)
  }

  fn press_key(event: KeyEvent) {
    if event.key != " " and event.key != "Enter" { return }
    event.prevent_default()
    if not event.repeat { press_without_pointer(event.time_stamp) }
  }

  // Done goes as the take ends, and mustn't take the focus with it.
  fn press_done() {
    focus_in_place(id)
    on.finish()
  }

  fn time_out() {
    if document.active_element?.id == "{id}-done" { focus_in_place(id) }
    on.finish()
  }

  <div class="pad-and-controls">
    // A screen reader's press is a click with no pointer behind it, which has a count of 0.
    // The browser cancels a finger as it starts to scroll, or if a long press opens a menu.
    <button
      type="button"
      id={id}
      class="plain pad {hour.name}"
      class.under-way={recording.is_under_way()}
      aria-label="Tap the rhythm"
      aria-describedby="{id}-status"
      autofocus
      on.pointerdown={press_with_pointer(event)}
      on.pointermove={@touches.slide(event)}
      on.pointerup={@touches.lift(event)}
      on.pointercancel={@touches.forget(event)}
      on.contextmenu={if @touches.is_any_down { event.prevent_default() }}
      on.keydown={press_key(event)}
      on.click={if event.click_count == 0 { press_without_pointer(event.time_stamp) }}
    >
      <Ripples rings={@pool.rings}/>
      <Face id={id} recording={recording} asks_for_true_speed={asks_for_true_speed}/>
    </button>
    <div class="below">
      <div class="done">
        if recording.is_under_way() {
          <button type="button" id="{id}-done" class="primary" on.click={press_done()}>
            "Done"
          </button>
        }
      </div>
      children()
    </div>
  </div>
}

// Waits for the long pause that ends a take.
helper pause_timer(recording: Recording, touches: swipe.touches, on.elapse) {
  task wait_for_pause {
    run while recording.is_under_way()
    restart on recording.pressed_at

    // The pause began as the last finger landed, and one that's down now may yet be a tap in time.
    held_for = max(0, milliseconds(touches.lifted_at) - recording.pressed_at)
    await sleep(Duration.from_ms(longest_gap + 1 - held_for))
    await until not touches.is_any_down
    await on.elapse()
  }
}

// What the pad shows of the take: its words, its taps and how long a pause has left.
view Face(id: HtmlName, recording: Recording, asks_for_true_speed: Bool) {
  (title, hint) = words(recording, asks_for_true_speed)

  <span class="words" id="{id}-status">
    <strong>{title}</strong>
    <span>{hint}</span>
  </span>
  <span class="taps">
    if recording.is_under_way() {
      <Strip times={recording.taps} label="Your taps so far"/>
    } else if recording.rhythm is some(rhythm) {
      <Strip times={rhythm.taps} label="Your taps"/>
    }
  </span>
  if recording.is_under_way() {
    <span class="fuse" key={recording.pressed_at} style.animation-duration="{longest_gap}ms"></span>
  }
}

fn words(recording: Recording, asks_for_true_speed: Bool) -> (Text, Text) {
  count = recording.taps.size
  if recording.is_full() {
    return ("{most_taps} taps", "That's as many as the key can use. Press Done when the call ends.")
  }

  if count >= fewest_taps {
    return ("{count} taps", "Keep going, and press Done when the call ends.")
  }

  if count > 0 { return (count.with_noun("tap", "taps"), "Keep going…") }

  speed = if asks_for_true_speed { ", at the animal's own speed" } else { "" }
  match recording.rhythm {
    some(rhythm) => ("{rhythm.size()} taps", "Tap here to try it again{speed}.")
    none if recording.was_too_short =>
      ("Tap the call here", "It takes at least {fewest_taps} taps.")
    none => ("Tap the call here", "One tap for each note{speed}.")
  }
}

// This is for a control that invites a new take, and may be far from the pad. The browser is meant
// to scroll to the pad if it's out of sight.
pub fn focus_and_scroll_to(id: HtmlName) { Window.focus(id) }

// This is for when her finger or her eye is already on the pad, which mustn't move even if it's
// partly out of sight.
pub fn focus_in_place(id: HtmlName) {
  pad = document.get_element_by_id(id) else panic("the pad is drawn")
  pad.focus(prevent_scroll: true)
}

pub fn milliseconds(time_stamp: F64) -> Int {
  time_stamp.round().to_int() else panic("an event has a time")
}
