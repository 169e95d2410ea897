// Fingers on the pad, some of which tap and some of which swipe.
import test_tabs { BrowserTab, css, open_blank_tab, wait }
import ./fingers { cuckoo, headline, scroller }

with test_tabs

const pad = "Tap the rhythm"

fn open_phone() -> BrowserTab {
  tab = open_blank_tab()
  tab.add_touch_screen()
  tab.resize(390, 664)
  tab.visit("/")
  tab
}

fn count(tab: BrowserTab) -> Text { tab.texts(css(".pad .words strong")).join("") }

// Puts a finger on the pad, and slides it up by this much before it lifts.
fn touch(tab: BrowserTab, slide: F64) {
  tab.finger_down(pad, 180, 180)
  tab.finger_move(pad, 180, 180.0 - slide)
  tab.finger_up()
}

// Swipes up from the pad, expects that to scroll, and scrolls back.
fn swipe_and_return(tab: BrowserTab) {
  top = tab.bounding_box(pad).y
  touch(tab, 120.0)
  wait(300ms)
  expect tab.bounding_box(pad).y < top - 60.0
  tab.scroll_by(scroller(tab), 0, -500)
  wait(300ms)
}

test "taps that slide a little find the cuckoo, and swipes then scroll and leave it alone" {
  set_time_limit(120s)
  tab = open_phone()
  for gap in cuckoo + [500] {
    touch(tab, 5.0)
    wait(Duration.from_ms(gap))
  }

  tab.tap("Done")
  expect count(tab) == "8 taps" and headline(tab) == "Probably the Indian cuckoo"
  before = tab.texts(css(".post, .findings"))
  for _ in 0..3 { swipe_and_return(tab) }
  expect tab.texts(css(".post, .findings")) == before
}

test "swipes in the editor leave a sample's pattern, and its mark" {
  set_time_limit(120s)
  tab = open_phone()
  for control in ["The key", "Edit Bornean gibbon"] { tab.click(control) }
  wait(1s)
  for _ in 0..4 { swipe_and_return(tab) }
  expect count(tab) == "11 taps"
  tab.click("Save")
  tab.type("Search the key", "gibbon")
  expect tab.count(css("circle.note")) == 11 and tab.has_text(css(".callers"), "Made-up sample")
  expect tab.stored(:unsent, "key") is none
}
