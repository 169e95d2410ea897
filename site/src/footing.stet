// Keeps the pad still through a take. Each tap redraws what's round the pad. If that left too
// little to scroll through, the browser would scroll back, and take the pad from under her finger.
import browser
import page { Rect }
import ./recording { Recording }

// How the area round the pad stood just before a tap, in pixels.
pub data Footing {
  height: F64,         // As much of the area as reached the window's foot.
  pad_in_window: F64,  // How far the pad was below the window's top.
  pad_in_area: F64,    // How far it was below the area's top.
}

// The page may shift once it's let go, so that waits until a double click on Done is over.
const time_to_let_go = 500ms

// Taps go through `tap`, which notes the footing and passes them on. The owner then styles the area
// by `footing`, which is none whenever there's nothing to keep. `area` and `scroller` are
// selectors.
pub helper keeper(recording: Recording, area: Str, scroller: Str, on.tap: Int) {
  var at_last_tap: Footing? = none
  var was_just_under_way = false
  live is_under_way = recording.is_under_way()
  pub live footing = if @is_under_way or @was_just_under_way { @at_last_tap } else { none }

  task follow_take {
    restart on @is_under_way

    if not @is_under_way { await sleep(time_to_let_go) }
    @was_just_under_way = @is_under_way
  }

  pub fn tap(now: Int) {
    @at_last_tap = measure(area, scroller)
    on.tap(now)
  }
}

// It's none if nothing has been scrolled, and then nothing can move.
fn measure(area: Str, scroller: Str) -> Footing? {
  scrolled = document.query_selector(scroller) else panic("the pad's screen is drawn")
  if scrolled.scroll_top == 0.0 { return none }
  (around, pad) = (box_of(area), box_of("{area} .pad-and-controls"))
  Footing {
    height: min(around.height, F64(window.inner_height) - around.y),
    pad_in_window: pad.y,
    pad_in_area: pad.y - around.y,
  }
}

fn box_of(selector: Str) -> Rect { page.rect(selector) else panic("the pad's screen is drawn") }
