// The pad stays under her finger from a take's first tap to its last, wherever she has scrolled.
import test_tabs { BoundingBox, BrowserTab, css, open_blank_tab, wait }
import ./fingers { cuckoo, headline, leaders, set_answer }

with test_tabs

const pad = "Tap the rhythm"

fn example_in(width: Int, height: Int, by_touch: Bool = false) -> BrowserTab {
  tab = open_blank_tab()
  if by_touch { tab.add_touch_screen() }
  tab.resize(width, height)
  tab.visit("/")
  tab.click("Show me an example")
  tab
}

// Layout is in fractions of a pixel, which can't be seen.
fn expect_pad_at(tab: BrowserTab, before: BoundingBox) {
  now = tab.bounding_box(pad)
  expect (now.y - before.y).abs() < 0.5 and BoundingBox { ..now, y: before.y } == before
}

// Taps at one place on the screen, this far down the pad, and expects the pad to stay there.
fn tap_in_place(tab: BrowserTab, gaps: [Int], down: F64, by_touch: Bool = false) {
  // A step that aimed at the pad itself would first scroll it into sight.
  (before, page) = (tab.bounding_box(pad), tab.bounding_box(css("html")))
  (x, y) = (before.x + before.width - 190.0, before.y + down - page.y)
  if not by_touch { tab.point_at(css("html"), x, y) }
  for gap in gaps + [100] {
    if by_touch {
      tab.finger_down(css("html"), x, y)
      tab.finger_up()
    } else {
      tab.pointer_down()
      tab.pointer_up()
    }

    wait(Duration.from_ms(gap))
    expect_pad_at(tab, before)
  }
}

fn middle_of_what_shows(tab: BrowserTab) -> F64 {
  box = tab.bounding_box(pad)
  (max(0.0, -box.y) + box.height) / 2.0
}

fn expect_cuckoo(tab: BrowserTab) {
  expect tab.is_visible("8 taps") and headline(tab) == "Probably the Indian cuckoo"
  expect leaders(tab) == ["No. 1: Indian cuckoo, 100"]
}

test "the cuckoo is found on a scrolled page without moving the mouse" {
  set_time_limit(120s)
  (width, height) = each((1280, 900), (1920, 950))
  tab = example_in(width, height)
  tab.scroll_by(pad, 0, 300)
  wait(1s)
  tap_in_place(tab, cuckoo, 75.0)
  expect_cuckoo(tab)
}

test "the cuckoo is found on a scrolled tablet without moving the finger" {
  tab = example_in(820, 1100, by_touch: true)
  tab.scroll_by(pad, 0, 200)
  wait(1s)
  tap_in_place(tab, cuckoo, middle_of_what_shows(tab), by_touch: true)
  expect_cuckoo(tab)
}

test "New call doesn't rise under the mouse and wipe her answer" {
  tab = example_in(1280, 800)
  set_answer(tab, "Hour", "dawn")
  tab.scroll_by(pad, 0, 300)
  wait(1s)
  tap_in_place(tab, cuckoo, tab.bounding_box(pad).height - 35.0)
  expect_cuckoo(tab)
  expect tab.value("Hour") == "dawn"
}
