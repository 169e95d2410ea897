// The pad stays under her finger from a take's first tap to its last, wherever she has scrolled.
import random
import test_tabs { BoundingBox, BrowserTab, css, open_tab, wait }
import ./eyes { headline, leaders }
import ./fingers { open_window, pad, scroller, set_answer, tap_out }
import ./helpers { cuckoo, gibbon, key_text, quick_gibbon }
import ./samples

with test_tabs

fn example_in(width: Int, height: Int, by_touch: Bool = false) -> BrowserTab {
  tab = open_window(width, height, has_touch_screen: by_touch)
  tab.click("Show me an example")
  tab
}

// Layout is in fractions of a pixel, which can't be seen.
fn expect_pad_at(tab: BrowserTab, before: BoundingBox) {
  now = tab.bounding_box(pad)
  expect (now.y - before.y).abs() < 0.5 and BoundingBox { ..now, y: before.y } == before
}

// Taps at one place on the screen, this far down the pad, and expects the pad to stay there.
fn tap_in_place(tab: BrowserTab, gaps: [Int], down: F64, by_touch: Bool = false) {
  (before, frame) = (tab.bounding_box(pad), scroller(tab))
  corner = tab.bounding_box(frame)
  (x, y) = (before.x + before.width - 190.0 - corner.x, before.y + down - corner.y)
  if not by_touch { tab.point_at(frame, x, y) }
  for gap in gaps + [100] {
    if by_touch {
      tab.finger_down(frame, x, y)
      tab.finger_up()
    } else {
      tab.pointer_down()
      tab.pointer_up()
    }

    wait(Duration.from_ms(gap))
    expect_pad_at(tab, before)
  }
}

fn middle_of_what_shows(tab: BrowserTab) -> F64 {
  shown = tab.bounding_box(pad)
  (max(0.0, -shown.y) + shown.height) / 2.0
}

fn expect_cuckoo(tab: BrowserTab) {
  expect tab.is_visible("8 taps") and headline(tab) == "Probably the Indian cuckoo"
  expect leaders(tab) == ["No. 1: Indian cuckoo, 100"]
}

test "the cuckoo is found on a scrolled page without moving the mouse" {
  set_time_limit(120s)
  (width, height) = each((1280, 900), (1920, 950))
  tab = example_in(width, height)
  tab.scroll_by(pad, 0, 300)
  wait(1s)
  tap_in_place(tab, cuckoo, 75.0)
  expect_cuckoo(tab)
}

test "the cuckoo is found on a scrolled tablet without moving the finger" {
  tab = example_in(820, 1100, by_touch: true)
  tab.scroll_by(pad, 0, 200)
  wait(1s)
  tap_in_place(tab, cuckoo, middle_of_what_shows(tab), by_touch: true)
  expect_cuckoo(tab)
}

test "New call doesn't rise under the mouse and wipe her answer" {
  tab = example_in(1280, 800)
  set_answer(tab, "Hour", "dawn")
  tab.scroll_by(pad, 0, 300)
  wait(1s)
  tap_in_place(tab, cuckoo, tab.bounding_box(pad).height - 35.0)
  expect_cuckoo(tab)
  expect tab.value("Hour") == "dawn"
}

// What's on the page as the take begins.
type Scene = first_screen | example | all_unfolded | mystery | new_entry | old_entry

type Hand = mouse | finger | space

fn set_up(tab: BrowserTab, scene: Scene) {
  controls: List<Text> = match scene {
    :first_screen => []
    :example => ["Show me an example"]
    :all_unfolded => ["Show me an example", css(".questions summary"), css(".distant summary")]
    :mystery => ["Play me a mystery call"]
    :new_entry => ["The key", "Add a caller", "Save"]
    :old_entry => ["The key", "Edit Bornean gibbon"]
  }

  for control in controls {
    tab.click(control)
    wait(600ms)
  }
}

// Scrolls as far as it can, and back to where this much of the pad shows, or all that can.
fn scroll_until(tab: BrowserTab, showing: F64) {
  over = scroller(tab)
  tab.scroll_by(over, 0, 9000)
  wait(1s)
  shown = tab.bounding_box(pad)
  hidden = max(0.0, tab.bounding_box(over).y) + showing - (shown.y + shown.height)
  if hidden > 0.0 { tab.scroll_by(over, 0, -hidden) }
  wait(1s)
}

test "whatever a take does to the page, the pad stays where it was" {
  set_time_limit(120s)
  (scene, window) = (each(Scene.all), each(0..5))
  (width, height) = [(390, 664), (820, 1100), (1280, 560), (1280, 800), (1920, 950)][window]
  var dice = random.new(u64(10 * Int(scene) + window))
  tab = open_window(width, height)
  tab.set_frame_rate(4)
  set_up(tab, scene)
  tab.focus(pad)
  scroll_until(tab, F64(60 + dice.below(200)))

  // The lists, the question and the editor's warnings all grow and shrink as these come in.
  gaps = samples.all[dice.below(samples.all.size)].pattern.gaps()[..4].list() + [90, 2000]
  before = tab.bounding_box(pad)
  hand = Hand.all[dice.below(3)]
  if hand == :space {
    for gap in gaps + [100] {
      tab.press("space")
      wait(Duration.from_ms(gap))
      expect_pad_at(tab, before)
    }
  } else {
    tap_in_place(tab, gaps, before.height - 30.0, by_touch: hand == :finger)
  }

  expect tab.is_visible("7 taps")

  // Another tab may empty the key, or bring on the warning that's above the pad.
  for saved in [key_text([]), "not a key"] {
    tab.store(:unsent, "key", saved)
    wait(100ms)
    expect_pad_at(tab, before)
  }
}

test "Space doesn't scroll the pad when it's pressed with the focus elsewhere" {
  tab = open_window(390, 664)
  tab.click(css("h1"))
  scroll_until(tab, 100.0)
  before = tab.bounding_box(pad)
  tab.press("space")
  wait(1s)
  expect tab.is_visible("1 tap") and tab.is_focused(pad)
  expect_pad_at(tab, before)
}

// The page is scrolled further than it could be, but for the room that's kept for the pad.
fn tap_cuckoo_while_scrolled() -> BrowserTab {
  tab = example_in(1280, 900)
  tab.scroll_by(pad, 0, 300)
  wait(1s)
  tap_in_place(tab, cuckoo, 75.0)
  tab
}

test "the pad doesn't drop under the second half of a double click on Done, but does afterward" {
  set_time_limit(120s)
  tab = tap_cuckoo_while_scrolled()
  tab.double_click("Done")
  wait(1s)
  expect_cuckoo(tab)
  expect not tab.is_visible("Done") and tab.bounding_box(css(".verdict")).y > 0.0
}

test "the pad drops half a second after Done" {
  set_time_limit(120s)
  tab = tap_cuckoo_while_scrolled()
  before = tab.bounding_box(pad)
  tab.click("Done")
  wait(300ms)
  expect_pad_at(tab, before)
  wait(500ms)
  expect tab.bounding_box(pad).y > before.y + 50.0
}

test "the pad drops at once when the first screen comes back" {
  set_time_limit(120s)
  tab = tap_cuckoo_while_scrolled()
  before = tab.bounding_box(pad)
  tab.click(each("Tap again", "New call"))
  wait(100ms)
  expect tab.is_visible(css(".welcome")) and tab.bounding_box(pad).y > before.y + 50.0
}

test "playing a caller from the foot of the first screen scrolls the whole pad into sight" {
  tab = open_window(390, 664)
  tab.scroll_by(scroller(tab), 0, 9000)
  wait(1s)
  expect tab.bounding_box(pad).y < 0.0
  tab.click("Play Great argus")
  wait(1s)
  shown = tab.bounding_box(pad)
  expect 0.0 <= shown.y and shown.y + shown.height <= 664.0 and tab.is_focused(pad)
}

test "a finger taps once, and the pad stays under it as the callers come and go" {
  tab = open_window(390, 800, has_touch_screen: true)
  before = tab.bounding_box(pad)
  for gap in quick_gibbon + [0] {
    tab.tap(pad)
    expect tab.bounding_box(pad) == before
    wait(Duration.from_ms(gap))
  }

  expect tab.is_visible("11 taps") and headline(tab) == "The Bornean gibbon leads"
}

test "Done is beside the pad, and nothing moves as it comes and goes" {
  set_time_limit(120s)
  (width, is_editing) = (each(340, 1280), each(false, true))
  tab = open_window(width, 800, has_touch_screen: true)
  tab.tap("Show me an example")
  if is_editing {
    for control in ["The key", "Edit Bornean gibbon"] { tab.click(control) }
  }

  wait(1s)

  (beside, below) = if is_editing {
    ("Clear the taps", "Played as")
  } else {
    ("Tap again", "It rose")
  }

  controls = [pad, beside, below]
  before = controls.map(control => tab.bounding_box(control))
  tab.tap(pad)
  expect controls.map(control => tab.bounding_box(control)) == before
  (above, done) = (before[0], tab.bounding_box("Done"))
  expect above.x <= done.x and done.x + done.width <= above.x + above.width
  expect 0 <= done.y - (above.y + above.height) <= 20
  tab.tap("Done")
  expect not tab.is_visible("Done") and controls.map(control => tab.bounding_box(control)) == before
}

test "Done doesn't scroll a pad that's partly out of sight" {
  tab = open_tab("/")
  tab.resize(390, 700)
  tap_out(tab, [400, 400, 400])
  tab.scroll_by(css(".questions"), 0, 230)
  wait(1s)
  before = tab.bounding_box(pad)
  tab.click("Done")
  wait(1s)
  expect before.y < 0 and tab.bounding_box(pad) == before
  expect tab.is_focused(pad)
}
