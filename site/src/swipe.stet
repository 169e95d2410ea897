// Tells a finger that taps from one that swipes. A pen counts as a finger.

// A finger that's down, and is a tap unless it swipes. It landed at this place in the window.
data Finger { id: Int, x: F64, y: F64, landed_at: F64 }

// A finger that gets further than this many pixels from where it landed is swiping. That's also
// where Chromium on a computer starts to scroll.
const longest_slide = 15.0

// A tap is only known as the finger lifts, but `on.tap` is sent the time stamp of its landing.
pub helper touches(on.tap: F64) {
  var fingers: List<Finger> = []
  pub live is_any_down = not @fingers.is_empty()

  // The time stamp at which the latest tap's finger lifted.
  pub var lifted_at = 0.0

  pub fn land(event: PointerEvent) {
    @fingers.push(Finger {
      id: event.id,
      x: event.client_x,
      y: event.client_y,
      landed_at: event.time_stamp,
    })
  }

  pub fn slide(event: PointerEvent) {
    if @fingers.any(finger => finger.id == event.id and finger.has_swiped(event)) { forget(event) }
  }

  pub fn lift(event: PointerEvent) {
    finger = @fingers.first_where(it => it.id == event.id) else return
    forget(event)
    if finger.has_swiped(event) { return }
    @lifted_at = event.time_stamp
    on.tap(finger.landed_at)
  }

  pub fn forget(event: PointerEvent) { @fingers.retain(finger => finger.id != event.id) }
}

fn Finger.has_swiped(self, event: PointerEvent) -> Bool {
  (event.client_x - @x).hypot(event.client_y - @y) > longest_slide
}
