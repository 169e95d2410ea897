// The rings that spread over the pad from each press.

// Its place is in percent of the pad.
pub data Ripple { key id: Int, x: F64, y: F64 }

const most_ripples = 6

pub helper pool() {
  pub var rings: List<Ripple> = []
  var presses = 0

  pub fn start_under(event: PointerEvent) {
    start(percent(event.x, event.width), percent(event.y, event.height))
  }

  pub fn start_in_middle() { start(50.0, 40.0) }

  fn start(x: F64, y: F64) {
    @presses += 1
    @rings.push(Ripple { id: @presses, x, y })
    if @rings.size > most_ripples { _ = @rings.remove(0) }
  }
}

pub view Ripples(rings: [Ripple]) {
  for ring in rings {
    <span class="ripple" style.left="{ring.x}%" style.top="{ring.y}%"></span>
  }
}

fn percent(part: F64, whole: F64) -> F64 { 100.0 * part / max(whole, 1.0) }
