// Each tap redraws what's round the pad. If that left too little to scroll through, the browser
// would scroll back, and take the pad from under her finger.
import browser
import page { Rect }

// How an element stood just before a tap. `height` is as much of it as reached the window's foot,
// which it has to keep until the take ends.
pub data Footing { top: F64, height: F64 }

// It's none if nothing has been scrolled, and then nothing can slip.
pub fn of(selector: Str, scrolling_in: Str) -> Footing? {
  scroller = document.query_selector(scrolling_in) else panic("the pad's screen is drawn")
  if scroller.scroll_top == 0.0 { return none }
  box = box_of(selector)
  Footing { top: box.y, height: min(box.height, F64(window.inner_height) - box.y) }
}

pub fn box_of(selector: Str) -> Rect { page.rect(selector) else panic("the pad's screen is drawn") }

// The page may shift once it's let go, so that waits until a double click on Done is over.
pub helper grip(is_under_way: Bool) {
  var was_just_under_way = false
  pub live is_holding = is_under_way or @was_just_under_way

  task follow_take {
    restart on is_under_way

    if not is_under_way { await sleep(500ms) }
    @was_just_under_way = is_under_way
  }
}
